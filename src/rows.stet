// Reads the library's listing, a CSV file with a row for each scanned page.
import csv
import ./days { is_sunday }
import ./label { Label, Number, max_number, read_number }

// The editions of rows that name none.
pub const main_edition = "main"
pub const sunday_edition = "sunday"

pub type Page = Int where 1 <= it <= max_number

pub data Invalid { line: Int, reason: Text }

// The rows of one date and part belong together. Without a label, they needn't all give the volume.
pub type Part = regular(Label?) | supplement(name: Text)

// Every row is kept in memory, and a u32 takes less of it.
pub data Row { date: Text, part: Part, volume: u32?, page: Page, line: Int, is_filed_by_date: Bool }

pub data Sheet { rows_by_edition: Map<Text, List<Row>>, has_editions: Bool }

pub fn read_sheet(text: Str, tells_sundays: Bool) -> Sheet {
  read_rows(text, tells_sundays) catch csv.ParseError(e) {
    fail Invalid { line: e.line, reason: "{e.kind.message()}" }
  }
}

fn read_rows(text: Str, tells_sundays: Bool) -> Sheet {
  var reader = csv.named_reader(text, csv.guess_separator(text))
  reader.rename_columns(name => name.trim().lower_ascii())
  for name in ["date", "volume", "issue", "page"] {
    if not reader.names.has(name) { fail Invalid { line: 1, reason: "there's no {name} column" } }
  }

  has_column = reader.names.has("edition")
  var sheet = Sheet { rows_by_edition: Map(), has_editions: has_column or tells_sundays }
  while reader.next() {
    if reader.row.all(cell => cell.is_blank()) { continue }
    named: Text = if has_column { cell(reader, "edition").lower_ascii() } else { "" }
    row = read_row(reader, is_filed_by_date: tells_sundays and named == "")
    edition = edition_of(named, row.date, tells_sundays)
    sheet.rows_by_edition.get_or_insert(edition, []).push(row)
  }

  sheet
}

// `named` is empty if the row names no edition.
fn edition_of(named: Str, date: Str, tells_sundays: Bool) -> Str {
  // The option never overrides an edition that a row names.
  claim if named != "" { result == named }
  claim if named == "" {
    result == if tells_sundays and is_sunday(date) { "sunday" } else { "main" }
  }

  if named != "" { return named }
  if tells_sundays and is_sunday(date) { sunday_edition } else { main_edition }
}

// The `kind` column is the only one that can be absent here, and then it reads as blank.
fn cell(reader: csv.Reader, column: Str) -> Text { (reader.get(column) else "").trim() }

fn bad_cell(reader: csv.Reader, column: Str, expected: Str) -> Invalid {
  Invalid { line: reader.line, reason: "{column} \"{cell(reader, column)}\" isn't {expected}" }
}

fn read_row(reader: csv.Reader, is_filed_by_date: Bool) -> Row {
  part: Part = match cell(reader, "kind").lower_ascii() {
    "" | "regular" => :regular(read_label(reader))
    "supplement" => :supplement(cell(reader, "issue"))
    else => fail bad_cell(reader, "kind", "regular, supplement or blank")
  }

  page = read_page(cell(reader, "page"))
    else fail bad_cell(reader, "page", "a number from 1 to {max_number.with_commas()}")
  volume = read_number(cell(reader, "volume")).map(it => u32(it))
  Row { date: cell(reader, "date"), part, volume, page, line: reader.line, is_filed_by_date }
}

fn read_page(text: Str) -> Page? { Page.of(try read_number(text)) }

fn read_label(reader: csv.Reader) -> Label? {
  expected = "a number from 0 to {max_number.with_commas()}"
  var volume: Number? = none
  if cell(reader, "volume") != "" {
    volume = read_number(cell(reader, "volume")) else fail bad_cell(reader, "volume", expected)
  }

  if cell(reader, "issue") == "" { return none }
  Label.read(volume, cell(reader, "issue"))
    else fail bad_cell(reader, "issue", "{expected}, or a range such as 51-52")
}
