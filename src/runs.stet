// Issues that share a mistake agree with each other, so no one of them looks wrong beside its
// neighbors. They have to be judged together, as a run.
import ./listing { Issue }
import ./sequence { Entry }
import ./slots { Slot }

// Each issue's search is of the whole sequence, so a run is believed as soon as those that fit
// nowhere else are ahead by more than this.
const most_misfits_ahead = 3

// The entries from `start` up to `end`.
pub data Run { start: Int, end: Int }

// Divides the entries at each slot that `ends_run` picks. It must pick the one after the last.
pub fn cut(entries: [Entry], ends_run: fn(Slot) -> Bool) -> List<Run> {
  var runs = List<Run>()
  for end in 1..=entries.size {
    if ends_run(slots.at(entries, end)) { runs.push(Run { start: runs.last()?.end else 0, end }) }
  }

  runs
}

pub fn Run.size(self) -> Int { @end - @start }

pub fn Run.members(self, entries: [Entry]) -> [Entry] {
  from entries

  entries[@start..@end]
}

// The slots just before it and just after it.
pub fn Run.ends(self, entries: [Entry]) -> (Slot, Slot) {
  (slots.at(entries, @start), slots.at(entries, @end))
}

// The issues of a run that fit elsewhere, if most of them do. It's empty if the run is believed.
pub fn majority(members: [Entry], fits_elsewhere: fn(Entry) -> Bool) -> List<Issue> {
  var fitting = List<Issue>(), misfits = 0
  for entry in members {
    if fits_elsewhere(entry) { fitting.push(entry.issue) } else { misfits += 1 }
    if misfits - fitting.size > most_misfits_ahead { break }
  }

  if fitting.size > misfits { fitting } else { [] }
}
