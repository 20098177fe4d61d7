// The volume and the issue number, as a masthead prints them.
import ./days { Day, date_of }

pub const max_number = 999_999_999

pub type Number = Int where 0 <= it <= max_number

// A double issue, such as no. 51-52, has a `last` that's above its `number`.
pub data Label { volume: Number?, number: Number, last: Number } where number <= last

// An issue's place in both time and the numbering.
pub data Mark { day: Day, label: Label }

// Whether a paper without volumes has come into a new calendar year.
pub fn Mark.is_in_year_before(self, later: Mark) -> Bool {
  later.label.volume is none and date_of(@day).year + 1 == date_of(later.day).year
}

Label is Shown {
  fn text(self) -> Text {
    numbers = if @last == @number { "no. {@number}" } else { "no. {@number}-{@last}" }
    if @volume is some(volume) { "vol. {volume} {numbers}" } else { numbers }
  }
}

pub fn Label.new(volume: Number?, number: Number) -> Label {
  Label { volume, number, last: number }
}

pub fn Label.checked(volume: Number?, number: Int) -> Label? {
  Label(volume, try Number.of(number))
}

pub fn Label.next(self) -> Label? { Label.checked(@volume, @last + 1) }

pub fn Label.is_double(self) -> Bool { @last > @number }

// The double issues that begin with this number and that end with it, with `more` numbers besides.
pub fn Label.doubles(self, more: Size) -> List<Label> {
  [@number, @number - more].filter_map(first => {
    Label { volume: @volume, number: try Number.of(first), last: try Number.of(first + more) }
  })
}

// Whether `later` is one of the next `count` issues of the same volume.
pub fn Label.is_within(self, count: Int, later: Label) -> Bool {
  @volume == later.volume and 0 < later.number - @last <= count
}

pub fn read_number(text: Str) -> Number? { Number.of(try text.parse_digits(10)) }

// Reads an issue number such as 51, or a double issue's, such as 51-52 or 51/52.
pub fn Label.read(volume: Number?, text: Str) -> Label? {
  (first, second) = if text.has('/') { text.cut('/') } else { text.cut('-') }
  number = try read_number(first)
  last = try read_number(second else first)
  if last < number { return none }
  Label { volume, number, last }
}

// How far the volume advances. It's 0 if either label has none.
pub fn Label.volumes_to(self, later: Label) -> Int {
  if @volume is some(first) and later.volume is some(second) { second - first } else { 0 }
}

pub fn Label.sort_key(self) -> (Int, Int, Int) { (@volume else -1, @number, @last) }

expect Label.read(3, "51") == Label(3, 51)
expect Label.read(none, "51/52") == Label { volume: none, number: 51, last: 52 }
expect Label.read(3, each("", "5a", "-5", "52-51", "1-2-3", "1000000000")) is none
expect "{Label { volume: 3, number: 51, last: 52 }}" == "vol. 3 no. 51-52"
expect "{Label(none, 7)}" == "no. 7"
