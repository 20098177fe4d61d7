// Made-up newspapers, for the other tests to damage.
import ./days { Day, date_of, read_day, weekday, weekday_names }
import ./finding { Finding, Kind }
import ./label { Label, Mark }
import ./listing { Listing }
import ./report
import ./series { Series }
import ./survey { Survey }

pub const six_days = "Mon Tue Wed Thu Fri Sat"

// The columns that `Paper.rows` fills, and those that `Paper.rows_as` does.
pub const columns = "date,volume,issue,page,kind"
pub const edition_columns = "date,volume,issue,page,kind,edition"

pub fn day(date: Str) -> Day { read_day(date) else panic("a test's date is real") }

// The days from `first` to `last` that fall on these weekdays.
pub fn run_of(weekdays: Str, first: Str, last: Str) -> List<Day> {
  var due = List<Day>()
  for each_day in day(first)..=day(last) {
    if weekdays.contains(weekday_names[weekday(each_day)]) { due.push(each_day) }
  }

  due
}

// One volume, numbered from 1.
pub fn numbered(due: [Day]) -> List<Mark> {
  List.filled_by(due.size, index => Mark { day: due[index], label: Label(1, index + 1) })
}

// An issue or a supplement, as the listing will have it.
pub data Scan {
  date: Text,
  volume: Int?,
  number: Int?,
  pages: List<Int> = [1, 2, 3, 4],
  kind: Text = "",
}

pub data Paper { scans: List<Scan> }

pub type Numbering = restarting | continuous | no_volumes

// A paper with a volume for each year, and nothing wrong with it.
pub fn Paper.new(due: [Day], numbering: Numbering = :restarting) -> Paper {
  var scans = List<Scan>(), number = 0
  for index, each_day in due {
    year = date_of(each_day).year
    is_new_year = index > 0 and year != date_of(due[index - 1]).year
    number = if is_new_year and numbering != :continuous { 1 } else { number + 1 }
    volume: Int? = if numbering == :no_volumes { none } else { year - date_of(due[0]).year + 1 }
    scans.push(Scan { date: "{date_of(each_day)}", volume, number })
  }

  Paper { scans }
}

// Six days a week from 1900 to 1903, apart from the dates that end in one of `days_off`.
pub fn daily(days_off: [Str] = [], numbering: Numbering = :restarting) -> Paper {
  due = run_of(six_days, "1900-01-01", "1903-12-31")
  Paper(due.filter(it => not days_off.any(end => "{date_of(it)}".ends_with(end))), numbering)
}

pub fn Paper.on(self, date: Str) -> edit Scan {
  @scans[@scans.find_where(scan => scan.date == date) else panic("no issue on {date}")]
}

pub fn Paper.lose(edit self, first: Str, last: Str? = none) {
  @scans.retain(scan => not (first <= scan.date <= (last else first)))
}

// Moves the printed numbers of the issues from `first` to `last`.
pub fn Paper.slip(edit self, first: Str, last: Str, numbers: Int = 0, volumes: Int = 0) {
  for edit scan in @scans {
    if not (first <= scan.date <= last) { continue }
    scan.number = scan.number.map(number => number + numbers)
    scan.volume = scan.volume.map(volume => volume + volumes)
  }
}

// Moves every date on, so that the paper's own year turns some weeks after New Year.
pub fn Paper.postpone(edit self, weeks: Int) {
  for edit scan in @scans { scan.date = "{date_of(day(scan.date) + 7 * weeks)}" }
}

// Renumbers the pages, so that they run on from each scan to the next, and start again each year.
pub fn Paper.run_pages_on(edit self) {
  var year: Text = "", used = 0
  for edit scan in @scans {
    if scan.date[..4] != year { used = 0 }
    year = scan.date[..4]
    scan.pages = scan.pages.map(page => used + page)
    used += scan.pages.size
  }
}

// Lists the last leaf of a day's issue as a supplement, under the date `typed`.
pub fn Paper.split_off_supplement(edit self, date: Str, typed: Str, volume: Int?) {
  pages = @on(date).pages.split_off(2)
  @scans.push(Scan { date: typed, volume, number: none, pages, kind: "supplement" })
}

// Saturdays from 1900 to `last`, with four pages an issue, numbered through the volume.
pub fn running_weekly(last: Str = "1901-12-31", numbering: Numbering = :restarting) -> Paper {
  var paper = Paper(run_of("Sat", "1900-01-01", last), numbering)
  paper.run_pages_on()
  paper
}

// Saturdays with no volumes, whose numbers restart each January, listed by front pages.
pub fn yearly_weekly(last: Str) -> Paper {
  Paper(run_of("Sat", "1900-01-01", last), :no_volumes).front_pages()
}

pub fn pages_to(last: Int) -> List<Int> { List.filled_by(last, index => index + 1) }

pub fn Paper.without_volumes(self) -> Paper {
  Paper { scans: @scans.map(scan => Scan { ..scan, volume: none }) }
}

pub fn Paper.front_pages(self) -> Paper {
  Paper { scans: @scans.map(scan => Scan { ..scan, pages: scan.pages.first_items(1) }) }
}

pub fn Paper.rows(self) -> List<Text> {
  var rows = List<Text>()
  for scan in @scans {
    start = "{scan.date},{blank_or(scan.volume)},{blank_or(scan.number)}"
    for page in scan.pages { rows.push("{start},{page},{scan.kind}") }
  }

  rows
}

fn blank_or(number: Int?) -> Text {
  if number is some(it) { "{it}" } else { "" }
}

pub fn csv_of(rows: [Text], header: Str = columns) -> Text { "{header}\n{rows.join("\n")}" }

pub fn Paper.csv(self) -> Text { csv_of(@rows()) }

pub fn listing_of(rows: [Text], header: Str = columns, tells_sundays: Bool = false) -> Listing {
  listing.read(csv_of(rows, header), tells_sundays) catch e { panic("{e.reason}") }
}

pub fn survey_of(rows: [Text]) -> Survey { survey.of(listing_of(rows)) }

// The rows that this paper would have as one edition of a listing.
pub fn Paper.rows_as(self, edition: Str) -> List<Text> { @rows().map(row => "{row},{edition}") }

// Each row ends with its kind and its edition.
pub fn series_of(rows: [Text], tells_sundays: Bool = false) -> List<Series> {
  series.check(listing_of(rows, edition_columns, tells_sundays))
}

pub fn Paper.survey(self) -> Survey { survey_of(@rows()) }

// The report, as --all prints it.
pub fn Paper.report(self) -> Text { report.of_survey(@survey(), true) }

// The findings that call for action, with a question mark on those that are only possible.
pub fn Paper.findings(self) -> List<Text> {
  @survey().findings.filter(found => not found.kind.is_routine).map(found => headline(found))
}

// The findings of one kind, each followed by its evidence.
pub fn Paper.details(self, kind: Kind) -> List<Text> {
  var lines = List<Text>()
  for found in @survey().findings.filter(it => it.kind == kind) {
    lines.push(headline(found))
    lines.extend(found.evidence)
  }

  lines
}

pub fn headline(found: Finding) -> Text {
  "{found.date} {found.summary}{if found.confidence is :possible { "?" } else { "" }}"
}

// Every finding of every series, after that series' name.
pub fn headlines(all: [Series]) -> List<Text> {
  all.flat_map(it => it.survey.findings.map(found => "{it.name}: {headline(found)}"))
}

pub fn Paper.missing_pages(self) -> List<Int> { named_pages(@survey()) }

// Each page that the report calls missing, as often as it does.
pub fn named_pages(survey: Survey) -> List<Int> {
  var pages = List<Int>()
  for found in survey.findings.filter(it => it.kind is :missing_pages) {
    (_, some(named)) = found.summary.cut_text(" lacks page") else panic("it names pages")
    for span in named.trim_prefix("s").split(',') {
      (first, last) = span.trim().cut('-')
      for page in number_in(first)..=number_in(last else first) { pages.push(page) }
    }
  }

  pages.sorted()
}

fn number_in(text: Str) -> Int { text.to_int() else panic("a page is a number") }
