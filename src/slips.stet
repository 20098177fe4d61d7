// Reports the printer's slips. Only the steps between neighbors are judged, so a slip that's
// carried forward shows at most twice: where it began, and where it was put right. This joins the
// two.
import ./calendar { Calendar }
import ./days { date_of }
import ./finding { Finding }
import ./numbering { Turnover }
import ./sequence { Entry }
import ./steps { Step }

// One way to size a slip. Empty days beside it leave the numbers' share between `low` and `high`.
data Offset { volumes: Int = 0, low: Int = 0, high: Int = 0 }

// A place where the masthead doesn't follow from the one before. `at` is the entry that has it.
data Break { at: Int, problem: Text, offsets: List<Offset>, is_sure: Bool }

type End = put_right(at: Int) | restarted(at: Int)

data Episode { start: Break, end: End? = none }

pub fn find(
  calendar: Calendar,
  entries: [Entry],
  steps: [Step],
  turnovers: [Turnover],
) -> List<Finding> {
  proved require steps.size == entries.size - 1
  claim finding.count_no_loss(result)

  // Each episode is reported once, under the date on which it began.
  spec all = episodes_in(calendar, entries, steps, turnovers)
  claim result.size == all.size
  claim every n in 0..all.size { is_dated_at(result[n], entries[all[n].start.at]) }

  // None is dated at an issue that only carries a slip forward.
  claim if sequence.follow(steps, entries) and numbering.are_at_turns(turnovers, entries, steps) {
    every found in result { is_at_a_jump(found, entries) }
  }

  episodes_in(calendar, entries, steps, turnovers).map(it => it.finding(calendar, entries))
}

pub spec fn is_at_a_jump(found: Finding, entries: [Entry]) -> Bool {
  any at in 1..entries.size {
    is_dated_at(found, entries[at]) and not sequence.counts_on(entries[at - 1], entries[at])
  }
}

fn is_dated_at(found: Finding, entry: Entry) -> Bool {
  found.kind is :slip | :misprint and found.date == "{date_of(entry.mark.day)}"
}

// Whether the masthead at entry `at` doesn't follow from the one before.
spec fn is_break(steps: [Step], turnovers: [Turnover], at: Int) -> Bool {
  1 <= at <= steps.size
    and (steps[at - 1].slip is not none
      or any it in turnovers { it.at == at and not it.is_customary })
}

spec fn begins_at(episodes: [Episode], at: Int) -> Bool {
  any it in episodes { it.start.at == at }
}

spec fn is_put_right_at(episodes: [Episode], at: Int) -> Bool {
  any it in episodes { it.end is some(:put_right(end)) and end == at }
}

// Whether one step's jump takes back another's, with no loss at either to blur its size.
spec fn are_opposite(first: Step, second: Step) -> Bool {
  first.lost == 0
    and second.lost == 0
    and first.slip is some(one)
    and second.slip is some(other)
    and one.volumes + other.volumes == 0
    and one.numbers + other.numbers == 0
}

spec fn Episode.has_ended_by(self, at: Int) -> Bool {
  match @end {
    some(:put_right(end) | :restarted(end)) => end <= at
    none => false
  }
}

spec fn Episode.ends_well(self, steps: [Step]) -> Bool {
  match @end {
    some(:put_right(end)) => @start.at < end <= steps.size
    some(:restarted(end)) =>
      @start.at < end <= steps.size and steps[end - 1].turn is some(:restart | :restart_in_volume)
    none => true
  }
}

spec fn Break.has_size_of(self, step: Step) -> Bool {
  if step.lost == 0 and step.slip is some(slip) {
    any it in @offsets {
      it.volumes == slip.volumes and it.low <= slip.numbers <= it.high
    }
  } else {
    true
  }
}

fn episodes_in(
  calendar: Calendar,
  entries: [Entry],
  steps: [Step],
  turnovers: [Turnover],
) -> List<Episode> {
  // No two begin at one place.
  claim every j in 0..result.size {
    every i in 0..j { result[i].start.at < result[j].start.at }
  }

  // Each break either begins one or puts an earlier one right, and nothing else does either.
  claim every at: Int {
    is_break(steps, turnovers, at) == (begins_at(result, at) or is_put_right_at(result, at))
  }

  claim every at: Int { not (begins_at(result, at) and is_put_right_at(result, at)) }
  claim every it in result { it.ends_well(steps) }

  // A jump that takes back a slip that's still carried isn't reported as another.
  claim every j in 0..result.size {
    every i in 0..j {
      if are_opposite(steps[result[i].start.at - 1], steps[result[j].start.at - 1]) {
        result[i].has_ended_by(result[j].start.at)
      }
    }
  }

  odd_turns = Set.of(turnovers.filter(it => not it.is_customary).map(it => it.at))
  prove every at: Int {
    odd_turns.has(at) == any it in turnovers { it.at == at and not it.is_customary }
  }

  var episodes = List<Episode>()
  var open = List<Int>()  // the episodes that are still being carried forward
  for index, step in steps {
    invariant every it in episodes {
      1 <= it.start.at <= index and it.start.has_size_of(steps[it.start.at - 1])
    }

    invariant every it in episodes {
      it.ends_well(steps) and (it.end is none or it.has_ended_by(index))
    }

    invariant every n in open { 0 <= n < episodes.size and episodes[n].end is none }
    invariant every n in 0..episodes.size { episodes[n].end is not none or open.has(n) }

    invariant every at: Int {
      (at <= index and is_break(steps, turnovers, at))
        == (begins_at(episodes, at) or is_put_right_at(episodes, at))
    }

    at = index + 1
    start = break_at(calendar, entries, at, step, odd_turns.has(at))
    restarts = step.restarts() and not odd_turns.has(at)
    corrected = start?.corrects(episodes, open, restarts) else []
    end_episodes(edit episodes, open, corrected, restarts, at)
    open.retain(episode => episodes[episode].end is none)
    if start is some(it) and corrected.is_empty() {
      open.push(episodes.size)
      episodes.push(Episode { start: it })
    }
  }

  episodes
}

// Ends the `open` episodes that are `corrected` at an entry, or that a restart there leaves behind.
fn end_episodes(edit episodes: [Episode], open: [Int], corrected: [Int], restarts: Bool, at: Int) {
  claim every n in 0..episodes.size {
    (was, now) = ((old episodes)[n], episodes[n])
    now.start == was.start
      and if open.has(n) and corrected.has(n) {
        now.end == :put_right(at)
      } else {
        now.end == was.end or (open.has(n) and restarts and now.end == :restarted(at))
      }
  }

  for n in open {
    if corrected.has(n) {
      episodes[n].end = :put_right(at)
    } else if restarts and episodes[n].start.is_of_numbers() {
      episodes[n].end = :restarted(at)
    }
  }
}

fn break_at(
  calendar: Calendar,
  entries: [Entry],
  at: Int,
  step: Step,
  is_odd_turn: Bool,
) -> Break? {
  claim (result is not none) == (step.slip is not none or is_odd_turn)
  claim if result is some(it) { it.at == at and it.has_size_of(step) }

  if step.slip is none and not is_odd_turn { return none }
  (before, after) = (entries[at - 1].mark, entries[at].mark)
  room = calendar.room_between(before.day, after.day)
  if step.slip is some(slip) {
    high = if slip.numbers == 0 { 0 } else { slip.numbers + step.lost }
    low = if slip.numbers == 0 { 0 } else { high - room }
    var offsets: List<Offset> = [Offset { volumes: slip.volumes, low, high }]

    // If the numbers carry on, one of the volumes that were passed may have been due.
    if slip.volumes > 1 and not step.restarts() {
      offsets.push(Offset { volumes: slip.volumes - 1, low, high })
    }

    // If no restart was hidden after all, none of them was.
    if slip.volumes > 0 and step.hides_restart {
      offsets.push(Offset { volumes: slip.volumes + 1, low, high })
    }

    return Break { at, problem: "{slip}", offsets, is_sure: low == high }
  }

  // An odd turn is a mistake in either the volume or the number, and only what follows shows which.
  restarts = step.restarts()
  high = if restarts { after.label.number - before.label.last - 1 } else { before.label.last }
  Break {
    at,
    problem: if restarts {
      "the numbers restart without a new volume"
    } else {
      "a new volume begins, and the numbers carry on"
    },
    offsets: [Offset { volumes: if restarts { -1 } else { 1 } }, Offset { low: high - room, high }],
    is_sure: false,
  }
}

fn Break.is_of_numbers(self) -> Bool { @offsets.all(offset => offset.volumes == 0) }

// Its size, if it can be read as a slip in the issue numbers alone.
fn Break.in_numbers(self) -> Offset? { @offsets.first_where(offset => offset.volumes == 0) }

// Those of the `open` episodes that this puts right: one that it undoes, or else the latest few.
fn Break.corrects(self, episodes: [Episode], open: [Int], restarts: Bool) -> List<Int> {
  claim every n in result { open.has(n) }
  claim if result.is_empty() {
    every n in open { not are_cancelled(@offsets, episodes[n].start.offsets) }
  }

  if open.last_where(each => @undoes(episodes[each].start)) is some(episode) { return [episode] }

  // After a restart the count is from 1, and so has no earlier slips in it to cancel.
  if restarts { return [] }
  jump = @in_numbers() else return []

  // An odd turn may be a slip of the volume, so it's only counted if the sum needs it.
  for counts_odd_turns in [false, true] {
    var carried = List<Int>(), sizes = List<Offset>()
    for episode in open {
      size = episodes[episode].start.in_numbers() else continue
      if not counts_odd_turns and not episodes[episode].start.is_of_numbers() { continue }
      carried.push(episode)
      sizes.push(size)
    }

    if recounted_from(sizes, jump) is some(from) { return carried[from..] }
  }

  []
}

spec fn cancels_total(jump: Offset, slips: [Offset]) -> Bool {
  jump.low + slips.sum(slip => slip.low) <= 0 <= jump.high + slips.sum(slip => slip.high)
}

// Where the fewest of the latest slips begin, two or more, whose total this jump cancels.
fn recounted_from(slips: [Offset], jump: Offset) -> Int? {
  claim if result is some(from) {
    0 <= from < slips.size - 1 and cancels_total(jump, slips[from..])
  }

  claim every later in (result else -1) + 1..slips.size - 1 {
    not cancels_total(jump, slips[later..])
  }

  var low = jump.low, high = jump.high
  for from, slip in reverse slips {
    low += slip.low
    high += slip.high
    if from < slips.size - 1 and low <= 0 <= high { return from }
  }

  none
}

spec fn are_cancelled(later: [Offset], earlier: [Offset]) -> Bool {
  any one in later {
    any other in earlier {
      one.volumes + other.volumes == 0 and one.low + other.low <= 0 <= one.high + other.high
    }
  }
}

fn Break.undoes(self, earlier: Break) -> Bool {
  claim result == are_cancelled(@offsets, earlier.offsets)

  @offsets.any(mine => earlier.offsets.any(theirs => mine.cancels(theirs)))
}

fn Offset.cancels(self, other: Offset) -> Bool {
  @volumes + other.volumes == 0 and @low + other.low <= 0 <= @high + other.high
}

fn Episode.finding(self, calendar: Calendar, entries: [Entry]) -> Finding {
  claim is_dated_at(result, entries[@start.at])

  at = @start.at
  (before, first) = (entries[at - 1], entries[at])
  room = calendar.room_between(before.mark.day, first.mark.day)
  var evidence: List<Text> = [
    "{before} is followed by {first}",
    "{room.with_noun("issue")} could have appeared between them, holidays aside",
  ]

  length = match @end {
    some(:put_right(end)) => {
      evidence.push("the numbering is put right at {entries[end]}")
      end - at
    }
    some(:restarted(end)) => {
      evidence.push("it lasts until the numbers restart at {entries[end]}")
      end - at
    }
    none => {
      evidence.push("nothing later in the listing puts it right")
      entries.size - at
    }
  }

  carried = if length == 1 { "" } else { ", carried through {length.with_noun("issue")}" }
  Finding {
    kind: if length == 1 { :misprint } else { :slip },
    date: "{date_of(first.mark.day)}",
    confidence: if @start.is_sure or @end is some(:put_right(_)) { :likely } else { :possible },
    summary: "{first.mark.label}: {@start.problem}{carried}",
    evidence,
  }
}
