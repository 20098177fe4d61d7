// Reports the printer's slips. Only the steps between neighbors are judged, so a slip that's
// carried forward shows at most twice: where it began, and where it was put right. This joins the
// two.
import ./calendar { Calendar }
import ./days { date_of }
import ./finding { Finding }
import ./numbering { Turnover }
import ./sequence { Entry }
import ./steps { Step }

// One way to size a slip. Empty days beside it leave the numbers' share between `low` and `high`.
data Offset { volumes: Int = 0, low: Int = 0, high: Int = 0 }

// A place where the masthead doesn't follow from the one before. `at` is the entry that has it.
data Break { at: Int, problem: Text, offsets: List<Offset>, is_sure: Bool }

type End = put_right(at: Int) | restarted(at: Int)

data Episode { start: Break, end: End? = none }

pub fn find(
  calendar: Calendar,
  entries: [Entry],
  steps: [Step],
  turnovers: [Turnover],
) -> List<Finding> {
  claim finding.count_no_loss(result)

  odd_turns = Set.of(turnovers.filter(it => not it.is_customary).map(it => it.at))
  var episodes = List<Episode>()
  var open = List<Int>()  // the episodes that are still being carried forward
  for index, step in steps {
    at = index + 1
    var start = break_at(calendar, entries, at, step, odd_turns.has(at))
    restarts = step.restarts() and not odd_turns.has(at)
    if start is some(it) {
      corrected = it.corrects(episodes, open, restarts)
      for episode in corrected { episodes[episode].end = :put_right(at) }
      if not corrected.is_empty() { start = none }
    }

    if restarts {
      for episode in open {
        if episodes[episode].end is none and episodes[episode].start.is_of_numbers() {
          episodes[episode].end = :restarted(at)
        }
      }
    }

    open.retain(episode => episodes[episode].end is none)
    if start is some(it) {
      open.push(episodes.size)
      episodes.push(Episode { start: it })
    }
  }

  episodes.map(episode => episode.finding(calendar, entries))
}

fn break_at(
  calendar: Calendar,
  entries: [Entry],
  at: Int,
  step: Step,
  is_odd_turn: Bool,
) -> Break? {
  if step.slip is none and not is_odd_turn { return none }
  (before, after) = (entries[at - 1].mark, entries[at].mark)
  room = calendar.room_between(before.day, after.day)
  if step.slip is some(slip) {
    high = if slip.numbers == 0 { 0 } else { slip.numbers + step.lost }
    low = if slip.numbers == 0 { 0 } else { high - room }
    var offsets: List<Offset> = [Offset { volumes: slip.volumes, low, high }]

    // If the numbers carry on, one of the volumes that were passed may have been due.
    if slip.volumes > 1 and not step.restarts() {
      offsets.push(Offset { volumes: slip.volumes - 1, low, high })
    }

    return Break { at, problem: "{slip}", offsets, is_sure: low == high }
  }

  // An odd turn is a mistake in either the volume or the number, and only what follows shows which.
  restarts = step.restarts()
  high = if restarts { after.label.number - before.label.last - 1 } else { before.label.last }
  Break {
    at,
    problem: if restarts {
      "the numbers restart without a new volume"
    } else {
      "a new volume begins, and the numbers carry on"
    },
    offsets: [Offset { volumes: if restarts { -1 } else { 1 } }, Offset { low: high - room, high }],
    is_sure: false,
  }
}

fn Break.is_of_numbers(self) -> Bool { @offsets.all(offset => offset.volumes == 0) }

// Its size, if it can be read as a slip in the issue numbers alone.
fn Break.in_numbers(self) -> Offset? { @offsets.first_where(offset => offset.volumes == 0) }

// Those of the `open` episodes that this puts right: one that it undoes, or else the latest few.
fn Break.corrects(self, episodes: [Episode], open: [Int], restarts: Bool) -> List<Int> {
  if open.last_where(each => @undoes(episodes[each].start)) is some(episode) { return [episode] }

  // After a restart the count is from 1, and so has no earlier slips in it to cancel.
  if restarts { return [] }
  jump = @in_numbers() else return []

  // An odd turn may be a slip of the volume, so it's only counted if the sum needs it.
  for counts_odd_turns in [false, true] {
    var carried = List<Int>(), sizes = List<Offset>()
    for episode in open {
      size = episodes[episode].start.in_numbers() else continue
      if not counts_odd_turns and not episodes[episode].start.is_of_numbers() { continue }
      carried.push(episode)
      sizes.push(size)
    }

    if recounted_from(sizes, jump) is some(from) { return carried[from..] }
  }

  []
}

spec fn cancels_total(jump: Offset, slips: [Offset]) -> Bool {
  jump.low + slips.sum(slip => slip.low) <= 0 <= jump.high + slips.sum(slip => slip.high)
}

// Where the fewest of the latest slips begin, two or more, whose total this jump cancels.
fn recounted_from(slips: [Offset], jump: Offset) -> Int? {
  claim if result is some(from) {
    0 <= from < slips.size - 1 and cancels_total(jump, slips[from..])
  }

  claim every later in (result else -1) + 1..slips.size - 1 {
    not cancels_total(jump, slips[later..])
  }

  var low = jump.low, high = jump.high
  for from, slip in reverse slips {
    low += slip.low
    high += slip.high
    if from < slips.size - 1 and low <= 0 <= high { return from }
  }

  none
}

fn Break.undoes(self, earlier: Break) -> Bool {
  @offsets.any(mine => earlier.offsets.any(theirs => mine.cancels(theirs)))
}

fn Offset.cancels(self, other: Offset) -> Bool {
  @volumes + other.volumes == 0 and @low + other.low <= 0 <= @high + other.high
}

fn Episode.finding(self, calendar: Calendar, entries: [Entry]) -> Finding {
  at = @start.at
  (before, first) = (entries[at - 1], entries[at])
  room = calendar.room_between(before.mark.day, first.mark.day)
  var evidence: List<Text> = [
    "{before} is followed by {first}",
    "{room.with_noun("issue")} could have appeared between them, holidays aside",
  ]

  length = match @end {
    some(:put_right(end)) => {
      evidence.push("the numbering is put right at {entries[end]}")
      end - at
    }
    some(:restarted(end)) => {
      evidence.push("it lasts until the numbers restart at {entries[end]}")
      end - at
    }
    none => {
      evidence.push("nothing later in the listing puts it right")
      entries.size - at
    }
  }

  carried = if length == 1 { "" } else { ", carried through {length.with_noun("issue")}" }
  Finding {
    kind: if length == 1 { :misprint } else { :slip },
    date: "{date_of(first.mark.day)}",
    confidence: if @start.is_sure or @end is some(:put_right(_)) { :likely } else { :possible },
    summary: "{first.mark.label}: {@start.problem}{carried}",
    evidence,
  }
}
