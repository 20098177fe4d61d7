// Learns whether the paper restarted its numbers, from the places where that's plain to see. It's
// the guide at a gap whose numbers can be read either way.
import ./days { Day }
import ./label { Mark }
import ./steps { longest_plain_days }

// Customs change over the decades, so only this many sightings on each side have a say.
const nearby_sightings = 2

// A yearly restart comes with the first issue after some date, so it can move by this much.
const most_drift_days = 14

data Sighting { day: Day, restarts: Bool }

pub type Restarts { sightings: List<Sighting> }

// `marks` are in order of date.
pub fn Restarts.new(marks: [Mark]) -> Restarts {
  var sightings = List<Sighting>()
  for at in 1..marks.size {
    (before, after) = (marks[at - 1], marks[at])
    restarts = 2 * after.label.number <= before.label.last
    if restarts or is_carried_on(before, after) {
      sightings.push(Sighting { day: after.day, restarts })
    }
  }

  Restarts { sightings }
}

// Whether the numbers count on into a new volume, or into a new year if the paper has none.
fn is_carried_on(before: Mark, after: Mark) -> Bool {
  after.label.number == before.label.last + 1
    and after.day - before.day <= longest_plain_days
    and (before.label.volumes_to(after.label) == 1 or before.is_in_year_before(after))
}

fn Restarts.near(self, day: Day) -> [Sighting] {
  at = @sightings.partition_point(it => it.day < day)
  @sightings[max(at - nearby_sightings, 0)..min(at + nearby_sightings, @sightings.size)]
}

// Whether the numbers are seen to carry on around this day, and never to restart.
pub fn Restarts.carry_on_near(self, day: Day) -> Bool {
  near = @near(day)
  not near.is_empty() and not near.any(it => it.restarts)
}

// Whether the numbers are seen to restart around this day.
pub fn Restarts.are_seen_near(self, day: Day) -> Bool { @near(day).any(it => it.restarts) }

// Whether the numbers restarted at this time of year in a year nearby, and haven't just done so.
pub fn Restarts.are_due_on(self, day: Day) -> Bool {
  near = @near(day)
  near.any(it => it.restarts and is_anniversary(it.day, day))
    and not near.any(it => it.restarts and 0 < day - it.day <= 2 * most_drift_days)
}

fn is_anniversary(one: Day, other: Day) -> Bool {
  distance = (one - other).abs() + most_drift_days
  distance >= 365 and distance % 365 <= 2 * most_drift_days
}
