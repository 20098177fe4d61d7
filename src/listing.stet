// Gathers the rows of the library's listing into issues and supplements.
import ./days { Day, read_day }
import ./label { Label, Mark, Number }
import ./rows { Invalid, Page, Row, read_sheet }

const most_editions = 50

pub data Issue {
  edition: Text,                   // the one that it's listed under
  date: Text,                      // as it was typed
  day: Day?,                       // none if `date` isn't a real date
  label: Label?,                   // none if the listing gives no issue number
  volume: Number?,                 // the lowest that its rows give, even if they give no number
  pages: List<Page>,               // in order, with no repeats
  line: Int,                       // the first line of the listing that names it
  fragments: List<Issue> = [],     // some of its pages, as listed under another date or number
  is_filed_by_date: Bool = false,  // with --sunday, none of its rows names an edition
}

// A supplement has no Label, so it can't be mistaken for a step in the numbering.
pub data Supplement {
  edition: Text,
  date: Text,
  day: Day?,
  volume: Number?,  // the lowest that its rows give. It only helps to place one that has no day
  name: Text,
  pages: List<Page>,
  line: Int,
  is_filed_by_date: Bool = false,
}

// Both lists are in order of date, whatever the order of the rows was.
pub data Listing {
  issues: List<Issue>,
  supplements: List<Supplement>,
  has_editions: Bool = false,  // it has the column, or its Sundays were told by their dates
}

data Gathered { issues: List<Issue>, supplements: List<Supplement> }

pub fn Issue.mark(self) -> Mark? { Mark { day: try @day, label: try @label } }

pub fn Issue.name(self) -> Text { @label.map(label => "{label}") else "an unnumbered issue" }

pub fn Supplement.title(self) -> Text { "supplement {@name}".trim() }

pub fn last_page(pages: [Page]) -> Page { pages.max() else panic("an issue has a page") }

// The length from the first page to the last, holes included. `pages` are in order.
pub fn page_span(pages: [Page]) -> Int { last_page(pages) - pages[0] + 1 }

// `issues` are in order of date.
pub fn listed_under(date: Str, issues: [Issue]) -> [Issue] {
  from issues

  later = issues[issues.partition_point(it => it.date < date)..]
  later[..later.partition_point(it => it.date == date)]
}

// Each edition's rows make their own issues and supplements.
pub fn read(text: Str, tells_sundays: Bool = false) -> Listing {
  sheet = read_sheet(text, tells_sundays)
  var issues = List<Issue>(), supplements = List<Supplement>(), first_lines = List<Int>()
  for edition, rows in sheet.rows_by_edition {
    if rows.first_where(row => row.part is :regular(_)) is some(row) { first_lines.push(row.line) }
    gathered = gather(edition, rows)
    issues.append(take gathered.issues)
    supplements.append(take gathered.supplements)
  }

  if first_lines.sorted().get(most_editions) is some(line) {
    fail Invalid { line, reason: "there are over {most_editions} editions" }
  }

  sort_issues(edit issues)
  sort_supplements(edit supplements)
  if not issues.any(issue => issue.mark() is not none) {
    fail Invalid {
      line: sheet.rows_by_edition.map((_, rows) => rows[0].line).min() else 1,
      reason: "no regular issue has both a number and a date written as YYYY-MM-DD",
    }
  }

  Listing { issues, supplements, has_editions: sheet.has_editions }
}

pub fn sort_issues(edit issues: List<Issue>) {
  issues.sort_by(it => (it.date[..], it.label?.sort_key() else (-1, -1, -1), it.edition[..]))
}

pub fn sort_supplements(edit supplements: List<Supplement>) {
  supplements.sort_by(it => (it.date[..], it.name[..], it.edition[..]))
}

spec fn is_of(row: Row, issue: Issue) -> Bool {
  row.date == issue.date and row.part == :regular(issue.label)
}

// `rows` are those of one edition.
fn gather(edition: Str, rows: [Row]) -> Gathered {
  // The regular issues are made from the regular rows, and from no supplement's.
  claim every issue in result.issues {
    not issue.pages.is_empty() and every page in issue.pages {
      any row in rows { is_of(row, issue) and row.page == page }
    }
  }

  claim every row in rows {
    if row.part is :regular(_) {
      any issue in result.issues { is_of(row, issue) and issue.pages.has(row.page) }
    }
  }

  claim every issue in result.issues {
    result.issues.count(it => it.date == issue.date and it.label == issue.label) == 1
  }

  var issues = List<Issue>(), supplements = List<Supplement>()
  groups = rows.group_by(row => (row.date, row.part))
  for (date, part), group in groups {
    invariant every issue in issues {
      not issue.pages.is_empty() and every page in issue.pages {
        any row in rows { is_of(row, issue) and row.page == page }
      }
    }

    invariant every issue in issues { not _rest.has((issue.date, :regular(issue.label))) }
    invariant every row in rows {
      if row.part is :regular(_) and not _rest.has((row.date, row.part)) {
        any issue in issues { is_of(row, issue) and issue.pages.has(row.page) }
      }
    }

    invariant every issue in issues {
      issues.count(it => it.date == issue.date and it.label == issue.label) == 1
    }

    pages = pages_of(group)
    prove every row in rows {
      if row.date == date and row.part == part { group.has(row) }
    }

    day = read_day(date)
    line = group[0].line
    volume = group.filter_map(row => Number.of(try row.volume)).min()
    is_filed_by_date = group.all(row => row.is_filed_by_date)
    match part {
      :regular(label) =>
        issues.push(Issue { edition, date, day, label, volume, pages, line, is_filed_by_date })
      :supplement(name) => supplements.push(Supplement {
        edition,
        date,
        day,
        volume,
        name,
        pages,
        line,
        is_filed_by_date,
      })
    }
  }

  Gathered { issues, supplements }
}

fn pages_of(rows: [Row]) -> List<Page> {
  claim every row in rows { result.has(row.page) }
  claim every page in result {
    any row in rows { row.page == page }
  }

  distinct(rows.map(row => row.page))
}

pub fn distinct(take all: List<Page>) -> List<Page> {
  var pages = all
  pages.sort()
  pages.dedup()
  pages
}
