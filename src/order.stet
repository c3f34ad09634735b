// The values that an ordered factor may have, and which of two is the lower.
//
// A number or a date has many spellings, and there are two ways to tell whether two are one value.
// The records keep one spelling of each, so theirs are compared with `==`, and `Scale.spelling`
// gives it to text from elsewhere. Texts that needn't be in the records, as bookmarks, cuts and
// --missing words needn't, are compared with `is_same_reading`.
import time

pub type Kind = number | date

// Returns none for text that's neither.
pub fn kind_of(text: Str) -> Kind? {
  if is_number(text) { :number } else if is_date(text) { :date } else { none }
}

fn unsigned(text: Str) -> Str { text.strip_prefix("-") else text.trim_prefix("+") }

fn is_digits(text: Str) -> Bool {
  not text.is_empty() and text.bytes.all(byte => byte.is_digit())
}

fn is_number(text: Str) -> Bool {
  (whole, fraction) = unsigned(text).cut('.')
  is_digits(whole) and if fraction is some(digits) { is_digits(digits) } else { true }
}

const before_time = ascii_set(" T")

fn is_date(text: Str) -> Bool {
  (day, rest) = text.cut_in(before_time)
  if time.Date.parse(day) is none { return false }
  clock = rest else return true
  not clock.has('.') and time.TimeOfDay.parse(clock) is not none
}

// A number or a date without the zeros that add nothing, so equal values have equal points. A
// date's whole part is its day, and its fraction is its time. The digits stay text, so none is
// rounded off.
pub type Point { is_negative: Bool, whole: Text, fraction: Text }

const before_fraction = ascii_set(". T")
const trailing_zeros = ascii_set("0:")

pub fn Point.of(text: Str) -> Point {
  (before, after) = unsigned(text).cut_in(before_fraction)
  whole = before.trim_start_chars("0")
  fraction = (after else "").trim_end_chars(trailing_zeros)
  is_zero = whole.is_empty() and fraction.is_empty()
  Point { is_negative: text.starts_with("-") and not is_zero, whole, fraction }
}

fn Point.is_nearer_zero(self, other: Point) -> Bool {
  (@whole.size, @whole[..], @fraction[..]) < (other.whole.size, other.whole[..], other.fraction[..])
}

// This only means something for two values of one kind.
pub fn Point.is_below(self, other: Point) -> Bool {
  if @is_negative != other.is_negative { return @is_negative }
  if @is_negative { other.is_nearer_zero(self) } else { @is_nearer_zero(other) }
}

pub fn is_below(value: Str, limit: Str) -> Bool { Point.of(value).is_below(Point.of(limit)) }

pub proof fn is_an_order(first: Str, second: Str, third: Str) {
  claim not (is_below(first, second) and is_below(second, first))
  claim if is_below(first, third) { is_below(first, second) or is_below(second, third) }
}

// They're spellings of one value.
pub spec fn is_equal(first: Str, second: Str) -> Bool { Point.of(first) == Point.of(second) }

// They're equal numbers, or equal dates. Any other text is neither.
pub fn is_same_reading(first: Str, second: Str) -> Bool {
  Point.of(first) == Point.of(second) and kind_of(first) is some(kind) and kind_of(second) == kind
}

// The two sides of a cut.
pub table Bound | sign: Str {
  below         | "<"
  at_least      | ">="
}

// The values of one ordered column, each spelled as it was first read. They're all of one kind.
pub type Scale { pub readonly kind: Kind? = none, spellings: Map<Point, Text> = Map() }
  claim every point, spelling in @spellings { spelling != "" and Point.of(spelling) == point }

pub fn Scale.new() -> Scale { Scale {} }

// Whether the text can be compared with these values. It needn't be one of them.
pub fn Scale.can_place(self, text: Str) -> Bool { @kind is not none and kind_of(text) == @kind }

// Returns the value's first spelling, or none if it doesn't belong. The first value sets the kind.
pub fn Scale.add(edit self, text: Str) -> Text? {
  claim if result is some(spelling) { spelling != "" and is_equal(spelling, text) }

  if @kind is none { @kind = kind_of(text) }
  if not @can_place(text) { return none }
  @spellings.get_or_insert(Point.of(text), text)
}

// Returns none if the value isn't one of these.
pub fn Scale.spelling(self, text: Str) -> Text? {
  claim if result is some(spelling) { spelling != "" and is_equal(spelling, text) }

  if @can_place(text) { @spellings.get(Point.of(text)) } else { none }
}
