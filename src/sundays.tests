// With --sunday, rows that name no edition must get the answer that their true one would give.
import ./days { date_of, is_sunday }
import ./filings { Filed, filed_under, rows_of }
import ./papers { Numbering, Paper, Scan, day, run_of, series_of, six_days }
import ./series { Series }

type Editions = both | weekdays_only | sundays_only

// Some months of weekdays and Sundays, with a count each. The weekdays' numbers are all the higher.
fn two_counts(editions: Editions = :both, numbering: Numbering = :restarting) -> List<Filed> {
  var weekdays = Paper(run_of(six_days, "1900-01-01", "1900-06-30"), :continuous)
  weekdays.slip("1900", "1901", numbers: 3000, volumes: 19)
  sundays = Paper(run_of("Sun", "1899-09-01", "1900-06-30"), numbering)
  if numbering is :no_volumes { weekdays = weekdays.without_volumes() }
  match editions {
    :both => filed_under("main", weekdays) + filed_under("sunday", sundays)
    :weekdays_only => filed_under("main", weekdays)
    :sundays_only => filed_under("sunday", sundays)
  }
}

fn as_told(all: [Filed]) -> List<Series> {
  series_of(Paper { scans: all.map(it => it.scan) }.rows_as(""), tells_sundays: true)
}

fn as_named(all: [Filed]) -> List<Series> { series_of(rows_of(all)) }

type Mistake = in_month(choice: u8) | next_year | wrong_century | no_day | blank
type Extent = whole_issue | one_page | with_supplement | with_unnumbered_pages

// A real date is always on the other edition's side of Sunday.
fn Mistake.typed_for(self, date: Str) -> Text? {
  typed: Text = match self {
    :in_month(choice) => {
      others =
        run_of(if is_sunday(date) { six_days } else { "Sun" }, "{date[..8]}01", "{date[..8]}28")
      "{date_of(others[choice % others.size])}"
    }
    :next_year => "1901{date[4..]}"
    :wrong_century => "10{date[2..]}"
    :no_day => return "{date[..8]}??"
    :blank => return ""
  }

  if is_sunday(typed) == is_sunday(date) { none } else { typed }
}

fn misdate(edit all: List<Filed>, at: Int, date: Str, extent: Extent) {
  Filed { scan, edition } = copy all[at]
  if extent is not :one_page { all[at].scan.date = date }
  if extent is :whole_issue { return }
  all[at].scan.pages = [1, 2, 3]
  all.push(Filed {
    edition,
    scan: Scan {
      ..scan,
      date,
      pages: [4],
      number: if extent is :with_unnumbered_pages { none } else { scan.number },
      kind: if extent is :with_supplement { "supplement" } else { "" },
    },
  })
}

test "whichever dates are wrong, the answer is that of the rows under their true editions" (
  editions: Editions,
  numbering: Numbering,
  mistakes: [(u8, Mistake, Extent); 3],
  lost: u8,
) {
  var all = two_counts(editions, numbering)
  size = all.size
  var taken: List<Int> = [lost % size], typed = Set<Text>()
  all[lost % size].scan.pages = []
  for (place, mistake, extent) in mistakes {
    at = place % size

    // Two mistakes side by side, or under one date, can be beyond any series to read.
    if taken.any(other => (other - at).abs() <= 1) { continue }
    date = mistake.typed_for(all[at].scan.date) else continue
    if not typed.add(date) { continue }
    taken.push(at)

    // With no volume, a supplement under another issue's true date could as well be that one's.
    is_rivaled = numbering is :no_volumes and all.any(it => it.scan.date == date)
    misdate(
      edit all,
      at,
      date,
      if extent is :with_supplement and is_rivaled { :whole_issue } else { extent },
    )
  }

  expect as_told(all) == as_named(all)
}

type Month = Int where 1 <= it <= 12

test "with true dates nothing is refiled, though the daily has lost the Sunday paper's numbers" (
  has_volumes: Bool,
  from: Month,
  months: Month,
  sundays_from: Month,
) {
  numbering: Numbering = if has_volumes { :restarting } else { :no_volumes }
  var daily = Paper(run_of(six_days, "1900-01-01", "1902-12-31"), numbering).front_pages()
  var sundays = Paper(run_of("Sun", "1900-01-01", "1901-12-31"), numbering).front_pages()
  daily.lose("1900-{from.zero_pad(2)}-05", "1901-{months.zero_pad(2)}-20")
  sundays.lose("1900", "1900-{sundays_from.zero_pad(2)}")
  all = filed_under("main", daily) + filed_under("sunday", sundays)
  expect as_told(all) == as_named(all)
}

// A daily and a Sunday paper with one volume, so that only their dates tell them apart.
fn alike_papers() -> Paper {
  weekdays = Paper(run_of(six_days, "1900-01-01", "1900-06-30"))
  Paper { scans: weekdays.scans + Paper(run_of("Sun", "1900-01-01", "1900-06-30")).scans }
}

fn lost_counts(rows: [Text]) -> List<Int> {
  series_of(rows, tells_sundays: true).map(it => it.survey.lost_count())
}

test "an issue that both series could take stays where its date puts it" {
  var undated = alike_papers()
  undated.lose("1900-01-08")
  var dated = copy undated
  undated.on("1900-02-18").date = ""
  expect lost_counts(undated.rows_as("")) == [0, 1]

  dated.on("1900-02-18").date = "1900-01-28"
  expect lost_counts(dated.rows_as("")) == [1, 0]
}

test "a misdated issue keeps the edition that it names" {
  var paper = alike_papers()
  misdated = Paper { scans: [Scan { ..paper.on("1900-03-14"), date: "1900-03-04" }] }
  paper.lose("1900-03-14")
  expect lost_counts(paper.rows_as("") + misdated.rows_as("")) == [0, 0]
  expect lost_counts(paper.rows_as("") + misdated.rows_as("sunday")) == [1, 0]
}
