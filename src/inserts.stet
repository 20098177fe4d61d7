// The supplements that are paged as a part of an issue, and which issues those may be.
import ./days { Day, read_day }
import ./listing { Supplement }
import ./rows { Page }
import ./sequence { Entry }
import ./typos

pub type Inserts { by_day: Map<Day, List<Page>>, undated: List<Supplement> }

// A supplement that doesn't start at its own first leaf is paged as a part of that day's issue.
pub fn is_inserted(supplement: Supplement) -> Bool { supplement.pages[0] > 2 }

pub fn Inserts.new(supplements: [Supplement]) -> Inserts {
  var by_day = Map<Day, List<Page>>(), undated = List<Supplement>()
  for supplement in supplements {
    if not is_inserted(supplement) { continue }
    match supplement.day {
      some(day) => by_day.get_or_insert(day, []).extend(supplement.pages)
      none => undated.push(supplement)
    }
  }

  Inserts { by_day, undated }
}

fn Inserts.on(self, day: Day) -> [Page] { @by_day.get(day) else [] }

// An issue's pages, with those that were inserted on its day.
pub fn Inserts.held_by(self, entry: Entry) -> List<Page> { entry.issue.pages + @on(entry.mark.day) }

// The pages that were inserted on the day that a misdated issue is listed under.
pub fn Inserts.misdated_with(self, entry: Entry) -> [Page] {
  day = entry.issue.day else return []
  if day == entry.mark.day { [] } else { @on(day) }
}

// The pages that may be an issue's, though they're listed under another date than its true one.
pub fn Inserts.astray_from(self, entry: Entry) -> List<Page> {
  alike = @undated.filter(it => {
    it.date == entry.issue.date or typos.of_dates(it.date, entry.mark.day) is not :unlike
  })

  @misdated_with(entry) + alike.flat_map(it => it.pages)
}

pub spec fn has_volume_of(supplement: Supplement, entry: Entry) -> Bool {
  supplement.volume is not none and supplement.volume == entry.mark.label.volume
}

// The positions of the entries whose page numbers a supplement with an impossible date may share:
// those with its volume, its year or the same date, or else all of them.
pub fn near_undated(supplement: Supplement, entries: [Entry]) -> List<Int> {
  claim every at in result { 0 <= at < entries.size }
  claim every at in 0..entries.size {
    if has_volume_of(supplement, entries[at]) { result.has(at) }
  }

  year = supplement.date.first_bytes(4)
  (first, last) = (read_day("{year}-01-01"), read_day("{year}-12-31"))
  var near = List<Int>()
  for at, entry in entries {
    if (supplement.volume is not none and supplement.volume == entry.mark.label.volume)
        or (first is some(from) and last is some(to) and from <= entry.mark.day <= to)
        or (entry.issue.day is none and supplement.date == entry.issue.date) {
      near.push(at)
    }
  }

  if near.is_empty() { List.filled_by(entries.size, at => at) } else { near }
}
