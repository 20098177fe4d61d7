// Made-up papers with several editions, for the other tests to damage.
import ./papers { Paper, Scan, run_of, six_days }

// A daily and a weekly with their own counts.
pub const two_series: List<Text> = [
  "1900-01-01,1,1,1,,daily",
  "1900-01-02,1,2,1,,daily",
  "1900-01-03,1,3,1,,daily",
  "1900-01-04,1,4,1,,daily",
  "1900-01-02,7,50,1,,weekly",
  "1900-01-09,7,51,1,,weekly",
  "undated,7,52,1,,weekly",
]

// A scan, and the edition that it's of.
pub data Filed { scan: Scan, edition: Text }

pub fn filed_under(edition: Str, paper: Paper) -> List<Filed> {
  paper.scans.map(scan => Filed { scan, edition })
}

// Each row names its scan's edition.
pub fn rows_of(filed: [Filed]) -> List<Text> {
  filed.flat_map(it => Paper { scans: [it.scan] }.rows_as(it.edition))
}

// The editions of `spring`, each with the position of its series in `series_names`.
pub table Title | home: Int {
  morning       | 0
  saturday      | 0
  evening       | 1
  sunday        | 2
}

pub const series_names: List<Text> = ["morning + saturday", "evening", "sunday"]

pub fn Filed.title(self) -> Title { Title.from_name(@edition) else panic("it's from `spring`") }

pub fn Filed.as_supplement_of(self, title: Title) -> Filed {
  Filed { scan: Scan { ..@scan, kind: "supplement" }, edition: title.name }
}

// A spring of a paper whose morning and evening bear the same numbers. Saturday shares the
// morning's count, and Sunday has its own.
pub fn spring() -> List<Filed> {
  var daily = Paper(run_of(six_days, "1900-03-05", "1900-06-09"))
  daily.slip("1900", "1901", numbers: 700, volumes: 40)
  var filed = List<Filed>()
  for at, scan in daily.scans {
    filed.push(Filed { scan, edition: if at % 6 == 5 { "saturday" } else { "morning" } })
    if at < 61 { filed.push(Filed { scan, edition: "evening" }) }
  }

  filed + filed_under("sunday", Paper(run_of("Sun", "1900-03-04", "1900-05-13")))
}

pub type Damage =
  | lost
  | lost_page
  | misdated
  | undated
  | misprinted
  | unnumbered
  | filed_under(Title)

// A position in `spring`.
pub type Place = Int where 0 <= it < 156

// The position of a Sunday among the eleven of `spring`, but not the first or the last.
pub type InnerSunday = Int where 1 <= it <= 9

pub type Damages = List<(Place, Damage)> where it.size <= 8

// `spring` with these damages, and with a supplement that copies the scan at each of these places.
pub fn damaged(damages: Damages, supplements: [(Place, Title)] = []) -> List<Filed> {
  var filed = spring()
  for (place, damage) in damages {
    edit it = filed[place]
    match damage {
      :lost => it.scan.pages = []
      :lost_page => it.scan.pages.retain(page => page != 2)
      :misdated => it.scan.date = "1090{it.scan.date[4..]}"
      :undated => it.scan.date = "????{it.scan.date[4..]}"
      :misprinted => it.scan.number = it.scan.number.map(number => number + 100)
      :unnumbered => it.scan.number = none
      :filed_under(title) => it.edition = title.name
    }
  }

  for (place, title) in supplements { filed.push(filed[place].as_supplement_of(title)) }
  filed
}
