// Learns how the paper's numbering turned over, from the turns around each one.
import ./days { Day }
import ./sequence { Entry }
import ./steps { Step, Turn }

// `at` is the position of the first entry after the turn.
pub data Turnover { at: Int, day: Day, turn: Turn, is_customary: Bool }

// A period in which every customary turn was of one kind.
pub data Custom { turn: Turn, first: Day, last: Day, count: Size }

// Each is at a step that turns, and a restart with no volume is always customary.
pub spec fn are_at_turns(turnovers: [Turnover], entries: [Entry], steps: [Step]) -> Bool {
  every it in turnovers {
    1 <= it.at <= steps.size
      and it.at < entries.size
      and steps[it.at - 1].turn == it.turn
      and (it.is_customary or it.turn is :carry_on or entries[it.at].mark.label.volume is not none)
  }
}

// `steps[i]` leads from `entries[i]` to the next.
pub fn turnovers(entries: [Entry], steps: [Step]) -> List<Turnover> {
  claim are_at_turns(result, entries, steps)

  var all = List<Turnover>()
  for index, step in steps {
    turn = step.turn else continue
    all.push(Turnover { at: index + 1, day: entries[index + 1].mark.day, turn, is_customary: true })
  }

  turns = all.map(turnover => turnover.turn)
  for index in 0..all.size {
    has_volumes = entries[all[index].at].mark.label.volume is not none
    all[index].is_customary = not has_volumes or is_customary(turns, index)
  }

  for index, step in steps {
    if step.slip?.volumes == -1 { blame_nearest(edit all, index + 1, entries.size) }
  }

  all
}

// Where the volume falls back by one, either the rise before it was early, or the rise after it
// only puts it right. The shorter stray from the true volume is the likelier.
fn blame_nearest(edit all: List<Turnover>, at: Int, entry_count: Size) {
  next = all.partition_point(turnover => turnover.at <= at)
  is_early = all.get(next - 1) is some(previous)
    and at - previous.at < (all.get(next)?.at else entry_count) - at
  edit nearest = all.get(if is_early { next - 1 } else { next }) else return
  if nearest.turn is :carry_on { nearest.is_customary = false }
}

// A turn is the printer's mistake if it stands alone. Two of a kind are a change of custom.
fn is_customary(turns: [Turn], index: Int) -> Bool {
  match turns[index] {
    :restart => true
    :carry_on => has_near(turns, index, 1, :carry_on) or not has_near(turns, index, 2, :restart)

    // If volumes turn in spring and numbers in January, a new volume lies between two of these.
    :restart_in_volume => has_near(turns, index, 2, :restart_in_volume)
  }
}

fn has_near(turns: [Turn], index: Int, reach: Size, turn: Turn) -> Bool {
  turns[..index].last_items(reach).has(turn) or turns[index + 1..].first_items(reach).has(turn)
}

pub fn customs(turnovers: [Turnover]) -> List<Custom> {
  var found = List<Custom>()
  for turnover in turnovers.filter(it => it.is_customary) {
    // Two customs can alternate, so the last but one may still be in force.
    at = found.find_last_where(custom => custom.turn == turnover.turn)
    if at is some(index) and (index == found.size - 1 or alternate(found[index..])) {
      found[index].last = turnover.day
      found[index].count += 1
    } else {
      found.push(Custom { turn: turnover.turn, first: turnover.day, last: turnover.day, count: 1 })
    }
  }

  found
}

fn alternate(customs: [Custom]) -> Bool { customs.all(custom => custom.turn is not :restart) }
