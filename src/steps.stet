// What the numbers say about the time between one regular issue and the next. Every count of lost
// issues comes from `read_step`.
import ./label { Label }

// Two months is taken as the shortest time that a whole volume could fill.
const shortest_volume_days = 60

// A smaller fall in the numbers of one volume is a slip, even if it lands on no. 1.
const smallest_restart = 10

// A paper without volumes may have restarted its numbers, unseen, in a silence this long.
const long_silence_days = 300

// Over a longer silence, numbers that restarted could look unbroken by chance.
pub const longest_plain_days = 62

// A point where the numbering turns over.
pub type Turn =
  | restart            // a new volume, whose numbers begin again
  | carry_on           // a new volume, whose numbers go on
  | restart_in_volume  // the numbers begin again, with no new volume

// How far a masthead is from the one that was expected. Positive is too high.
pub data Slip { volumes: Int, numbers: Int }

Slip is Shown {
  fn text(self) -> Text {
    var parts = List<Text>()
    for (name, by) in [("volume", @volumes), ("number", @numbers)] {
      if by != 0 {
        parts.push("the {name} is {by.abs()} too {if by > 0 { "high" } else { "low" }}")
      }
    }

    parts.join(" and ")
  }
}

pub data Step {
  lost: Size,
  is_conclusive: Bool,  // whether the numbers show that nothing more than `lost` is missing
  turn: Turn?,
  slip: Slip?,
  hides_restart: Bool = false,  // the numbers look unbroken, but may have restarted in between
  is_unspanned: Bool = false,   // they only look unbroken because one of them was supplied
}

pub fn Step.restarts(self) -> Bool { @turn is some(:restart | :restart_in_volume) }

// Whether issues are missing just before the later one, counted or not.
pub fn Step.skips_issues(self) -> Bool { @lost > 0 or @hides_restart }

// Whether a silence of `days`, with `room` publishing days, is long enough for the numbers to have
// begun again and come up to the later issue's.
pub fn has_time_to_restart(before: Label, after: Label, room: Size, days: Size) -> Bool {
  if after.number - 1 > room { return false }
  if before.volume is none or after.volume is none { return days >= long_silence_days }
  before.volumes_to(after) > 0 and days > longest_plain_days
}

// `room` is the number of publishing days that lie between the two issues, and `days` is the time
// from one to the other. `is_new_year` is for a paper without volumes, and `carries_on` is for one
// that isn't in the habit of restarting its numbers. With `may_restart_unseen`, even numbers that
// count on by one are read as a restart.
pub fn read_step(
  before: Label,
  after: Label,
  room: Size,
  days: Size,
  is_new_year: Bool = false,
  carries_on: Bool = false,
  may_restart_unseen: Bool = false,
) -> Step {
  spec missing = after.number - before.last - 1
  spec is_one_volume = before.volume is not none and before.volume == after.volume

  // With unbroken numbers nothing is counted as lost, however many dates were skipped. Only an
  // unseen restart leaves those dates in doubt.
  claim if missing == 0 {
    result.lost == 0 and result.is_conclusive == not may_restart_unseen
  }

  // An issue that counts on from the one before isn't a slip, even if both carry an earlier one.
  claim if missing == 0 and before.volume == after.volume {
    result.slip is none and (result.turn is none or may_restart_unseen)
  }

  // The numbers are only said to restart with no new volume if the later issue shows none.
  claim if result.turn == :restart_in_volume { after.volume is none or is_one_volume }

  // Within a volume, a slip is the part of the jump that isn't counted as lost.
  claim if is_one_volume and result.turn is none and result.lost != missing {
    result.slip is some(slip) and slip.volumes == 0 and slip.numbers == missing - result.lost
  }

  // Missing numbers that have days to hold them are lost issues. Any others are a slip.
  claim if is_one_volume and 0 < missing <= room { result.lost == missing and result.slip is none }
  claim if is_one_volume and missing > room { result.slip is not none }

  // With no volumes, or across a new one, so are numbers that usually carry on, or that are too
  // high to have restarted.
  claim if 0 < missing <= room and (carries_on or after.number > room + 1) {
    result.lost == missing and result.is_conclusive
  }

  // Nobody is sent to look for more issues than there were days or numbers for.
  claim result.lost <= room
  claim result.lost <= max(missing, 0) or result.lost < after.number

  volumes = before.volumes_to(after)
  hides_restart = may_restart_unseen and after.number == before.last + 1
  plainly_restarts = is_restart(before, after, room, days, is_new_year, carries_on)
  restarts = plainly_restarts or hides_restart
  jump = if plainly_restarts { max(after.number - 1, 0) } else { after.number - before.last - 1 }

  // A jump that's far beyond the room says nothing about the empty days.
  lost = if 0 <= jump <= 2 * room { min(jump, room) } else { 0 }
  is_volume_slip = volumes < 0 or (volumes > 1 and days < (volumes - 1) * shortest_volume_days)
  slip = Slip {
    volumes: if not is_volume_slip { 0 } else if restarts { volumes - 1 } else { volumes },
    numbers: jump - lost,
  }

  Step {
    lost,
    is_conclusive: not restarts and slip.numbers == 0,
    turn: turn_of(before, after, restarts, is_volume_slip),
    slip: if slip.volumes == 0 and slip.numbers == 0 { none } else { slip },
    hides_restart,
  }
}

// Where the numbers could have begun again, this takes the reading that best fits the empty days.
// Those may be a suspension, so if the numbers usually carry on, it takes the smaller jump.
fn is_restart(
  before: Label,
  after: Label,
  room: Size,
  days: Size,
  is_new_year: Bool,
  carries_on: Bool,
) -> Bool {
  if_continued = after.number - before.last - 1
  if_restarted = after.number - 1
  if if_continued == 0 or 0 < if_continued <= room < if_restarted { return false }
  is_possible = before.volumes_to(after) != 0
    or ((if_restarted <= room or is_new_year) and if_continued <= -smallest_restart)
    or (if_restarted <= room and after.volume is none and days >= long_silence_days)
  expected = if carries_on { 0 } else { room }
  is_possible and (if_restarted - expected).abs() < (if_continued - expected).abs()
}

fn turn_of(before: Label, after: Label, restarts: Bool, is_volume_slip: Bool) -> Turn? {
  if restarts {
    is_new_volume = after.volume is not none and after.volume != before.volume
    return if is_new_volume { :restart } else { :restart_in_volume }
  }

  if before.volumes_to(after) > 0 and not is_volume_slip { :carry_on } else { none }
}
