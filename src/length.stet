// Exact lengths in inches, read and written as they are on a tape: 20 1/2, 3/8 or 20.25.
import json
import unicode

// Every half down to 1/256, every denominator up to 16 and four decimal places are a whole number
// of ticks. So lengths add and compare as integers, and nothing is rounded.
pub const ticks_per_inch = 256 * 9 * 625 * 7 * 11 * 13

// This is far beyond any garment, and leaves room to add lengths without overflow.
pub const max_inches = 10_000
pub const max_ticks = max_inches * ticks_per_inch

// A signed length, counted in ticks.
pub type Length = distinct Int

pub Length is Shown, FromText {
  is_number = true
  misfit = "must be inches, such as 20, 20 1/2, 3/8 or 20.25, that can be kept exactly"

  fn text(self) -> Text { @as_fraction().text() }
  fn read(text: Str) -> Length? { parse(text) }
}

// The ranges of the lengths that a chart or a tape can give.
pub type Extent = Length where 0 < Int(it) <= max_ticks, "must be above 0 and at most 10,000 inches"
pub type Margin = Length where 0 <= Int(it) <= max_ticks, "must be from 0 to 10,000 inches"
pub type Change = Length where -max_ticks <= Int(it) <= max_ticks, "must be within 10,000 inches"

// Margin's message, for a grid to give too. A `where` can't take its message from a constant, so
// this reads a bad margin when the program is built, and keeps what's said of it.
pub const margin_misfit: Text = refusal_of_margin("-1")

fn refusal_of_margin(written: Str) -> Text {
  _ = json.decode<Margin>(written) catch e { return "{e.reason}" }
  panic("it isn't a margin")
}

// Returns none if that many inches would have to be rounded, or is beyond `max_inches`.
pub fn inches(numerator: Int, denominator: Int = 1) -> Length? {
  claim if result is some(length) { Int(length) * denominator == numerator * ticks_per_inch }

  if denominator <= 0 { return none }
  scaled = i128(numerator) * ticks_per_inch
  if scaled % denominator != 0 { return none }
  ticks = scaled / denominator
  if -max_ticks <= ticks <= max_ticks { Length(Int(ticks)) } else { none }
}

pub fn Length.abs(self) -> Length {
  if self < 0 { -self } else { self }
}

// Prints a difference, with its sign.
pub fn Length.signed(self) -> Text {
  if self > 0 { "+{self}" } else { "{self}" }
}

// A number of inches in lowest terms, which needn't be a whole number of ticks.
pub type Fraction { pub readonly numerator: i128, pub readonly denominator: i128 }
  claim @denominator > 0

pub fn Fraction.new(numerator: i128, denominator: i128) -> Fraction {
  require denominator > 0
  claim result.numerator * denominator == numerator * result.denominator

  var divisor = denominator, rest = max(numerator, -numerator)

  // Both numbers are always sums of multiples of `divisor` and `rest`, so in the end it divides
  // them.
  spec var top = (0, if numerator < 0 { -1 } else { 1 })
  spec var bottom = (1, 0)
  while rest != 0 {
    invariant divisor > 0 and rest >= 0
    invariant numerator == top.0 * divisor + top.1 * rest
    invariant denominator == bottom.0 * divisor + bottom.1 * rest

    spec top = (top.0 * (divisor / rest) + top.1, top.0)
    spec bottom = (bottom.0 * (divisor / rest) + bottom.1, bottom.0)
    rest = replace(edit divisor, rest) % rest
  }

  prove numerator / divisor == top.0 and denominator / divisor == bottom.0
  Fraction { numerator: numerator / divisor, denominator: denominator / divisor }
}

pub fn Length.as_fraction(self) -> Fraction { Fraction.new(Int(self), ticks_per_inch) }

pub spec fn is_ticks(fraction: Fraction, ticks: Int) -> Bool {
  fraction.numerator * ticks_per_inch == ticks * fraction.denominator
}

// The fraction is a whole number of `step`s, each of that many ticks.
pub spec fn is_multiple(fraction: Fraction, step: Int) -> Bool {
  step > 0 and fraction.numerator * ticks_per_inch % (step * fraction.denominator) == 0
}

// How many parts this is, with `per_inch` of them to an inch. It has to be a whole number of them.
pub fn Fraction.in_parts(self, per_inch: i128) -> i128 {
  require per_inch % @denominator == 0
  claim result * @denominator == @numerator * per_inch

  @numerator * (per_inch / @denominator)
}

pub fn Fraction.is_zero(self) -> Bool { @numerator == 0 }

pub fn Fraction.scaled(self, times: Int, over: Int) -> Fraction {
  claim result.numerator * @denominator * over == @numerator * times * result.denominator

  Fraction.new(@numerator * times, @denominator * over)
}

// `ticks` is less than half a `step` from `exact`, or is just half a step from it and nearer zero.
pub spec fn is_nearest(ticks: Int, exact: Fraction, step: Int) -> Bool {
  (given, wanted) = (ticks * exact.denominator, exact.numerator * ticks_per_inch)
  (twice_gap, whole_step) = (2 * max(given - wanted, wanted - given), step * exact.denominator)
  twice_gap < whole_step or (twice_gap == whole_step and max(given, -given) < max(wanted, -wanted))
}

// The nearest whole number of `step`s, in ticks. A tie goes to the one nearer zero.
pub fn Fraction.nearest_multiple(self, step: Length) -> i128 {
  require step > 0
  claim result % Int(step) == 0 and is_nearest(result, self, Int(step))
  claim if @numerator == 0 { result == 0 }

  ticks = max(@numerator, -@numerator) * ticks_per_inch
  per_step = @denominator * Int(step)
  count = (ticks + (per_step - 1) / 2) / per_step
  Int(step) * if @numerator < 0 { -count } else { count }
}

// Up is toward a larger number, even from below zero.
pub type Rounding = nearest | up | down

pub spec fn is_rounded(ticks: Int, exact: Fraction, step: Int, rounding: Rounding) -> Bool {
  gap = ticks * exact.denominator - exact.numerator * ticks_per_inch
  match rounding {
    :nearest => is_nearest(ticks, exact, step)
    :up => 0 <= gap < step * exact.denominator
    :down => 0 <= -gap < step * exact.denominator
  }
}

// A whole number of `step`s, in ticks.
internal fn Fraction.rounded(self, step: Length, rounding: Rounding) -> i128 {
  require step > 0
  claim result % Int(step) == 0 and is_rounded(result, self, Int(step), rounding)
  claim if @numerator == 0 { result == 0 }

  (ticks, per_step) = (@numerator * ticks_per_inch, @denominator * Int(step))
  match rounding {
    :nearest => @nearest_multiple(step)
    :up => Int(step) * -(-ticks).floor_div(per_step)
    :down => Int(step) * ticks.floor_div(per_step)
  }
}

// True if this is further from zero than `limit`, either way. Multiplying across keeps it exact.
pub fn Fraction.exceeds(self, limit: Margin) -> Bool {
  max(@numerator, -@numerator) * ticks_per_inch > @denominator * Int(limit)
}

pub fn Fraction.signed(self) -> Text {
  if @numerator > 0 { "+{self}" } else { "{self}" }
}

pub Fraction is Shown {
  fn text(self) -> Text {
    sign = if @numerator < 0 { "-" } else { "" }
    magnitude = max(@numerator, -@numerator)
    whole = magnitude / @denominator
    part = magnitude % @denominator
    if part == 0 { return "{sign}{whole}" }
    if whole == 0 { "{sign}{part}/{@denominator}" } else { "{sign}{whole} {part}/{@denominator}" }
  }
}

// 20 -1/2 could mean half an inch under 20. A hyphen that comes first is a minus sign.
fn has_spaced_hyphen(written: Str) -> Bool {
  (before, some(after)) = written.trim().trim_prefix("-").trim().cut('-') else return false
  unicode.trim(before) != before or unicode.trim(after) != after
}

// What a refusal should say of a length whose hyphen is at fault. Each reader quotes the length in
// its own way, and puts this after it.
pub fn hyphen_hint(written: Str) -> LogLine? {
  if has_spaced_hyphen(written) { "has a space beside its hyphen" } else { none }
}

fn parse(written: Str) -> Length? {
  // This comes first, since spelling out the sign in 20-½ puts a space there.
  if has_spaced_hyphen(written) { return none }
  spelled = in_ascii(written)
  text = spelled.trim()
  if text.strip_prefix("-") is some(rest) { return -(try parse_unsigned(rest.trim())) }
  parse_unsigned(text.trim_prefix("+").trim())
}

pub fn in_english_digits(written: Str) -> Text {
  var text = ""
  for char in written.chars {
    if char is '০'..='৯' { text.add_int(Int(char) - 0x9e6) } else { text.push_char(char) }
  }

  text
}

// Spells out Bengali digits, and the fraction signs that charts and spreadsheets use. The spaces
// keep a sign from running into the digits on either side.
fn in_ascii(written: Str) -> Text {
  var text = ""
  for char in in_english_digits(written).chars {
    match char {
      '½' => text.add(" 1/2 ")
      '¼' => text.add(" 1/4 ")
      '¾' => text.add(" 3/4 ")
      '⅛' => text.add(" 1/8 ")
      '⅜' => text.add(" 3/8 ")
      '⅝' => text.add(" 5/8 ")
      '⅞' => text.add(" 7/8 ")
      else => text.push_char(char)
    }
  }

  text
}

fn parse_unsigned(text: Str) -> Length? {
  (before_slash, some(after_slash)) = text.cut('/') else return parse_decimal(text)
  (whole, numerator) = try parse_whole_and_numerator(before_slash)
  denominator = try parse_digits(after_slash)

  // 211/2 is far likelier to be 21 1/2 with its space missing than 105 1/2.
  if numerator >= denominator { return none }
  inches(try (try whole.checked_mul(denominator)).checked_add(numerator), denominator)
}

// Reads what comes before the slash in 1/2, 20 1/2 or 20-1/2.
fn parse_whole_and_numerator(text: Str) -> (Int, Int)? {
  (first, second) = if text.has('-') { text.cut('-') } else { text.cut(' ') }
  numerator = second else return (0, try parse_digits(first))
  (try parse_digits(first.trim()), try parse_digits(numerator.trim()))
}

fn parse_decimal(text: Str) -> Length? {
  (whole, some(places)) = text.cut('.') else return inches(try parse_digits(text))
  ten = 10
  inches(try parse_digits("{whole}{places}"), try ten.checked_pow(places.size))
}

fn parse_digits(text: Str) -> Int? { Int.of(try text.parse_digits(10)) }
