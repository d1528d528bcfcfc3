test "each way to write a length gives the same length" {
  written = each("20 1/2", "20-1/2", "20½", "20 ½", "20.5", "20.500", " +20  2/4 ", "২০ ১/২")
  expect Length.read(written) == inches(41, 2)
}

const signs: List<Text> = ["0", "⅛", "¼", "⅜", "½", "⅝", "¾", "⅞"]

test "a fraction sign is worth what it shows" {
  for eighths, sign in signs { expect Length.read(sign) == inches(eighths, 8) }
}

test "whatever is typed around a fraction sign, it keeps its worth or the length is refused" {
  keys = ["", "0", "2", "৫", " ", "-", "+", ".", "/", "½"]
  typed = keys.flat_map(first => keys.map(second => "{first}{second}"))
  eighths = each(1..8)
  for before in typed {
    for after in typed {
      length = Length.read("{before}{signs[eighths]}{after}") else continue
      expect Int(length.abs()) % ticks_per_inch * 8 == eighths * ticks_per_inch
    }
  }
}

test "a stray digit after a fraction sign is refused" {
  expect Length.read(each("20¾5", "20½0", "২০⅛০")) is none
}

test "spaces or one hyphen may join a whole number to its fraction, but never both" {
  (sign, whole, fraction) = (each("", "+", "-", "- "), each("20", "২০"), each("1/2", "১/২", "½"))
  keys = ["", " ", "-"]
  joints = keys.flat_map(a => keys.flat_map(b => keys.map(c => "{a}{b}{c}")))
  for joint in joints + ["\t-", "-\t", "\u{a0}-", "-\u{a0}"] {
    is_joined = joint == "-" or (not joint.has('-') and (fraction == "½" or not joint.is_empty()))
    meant = inches(if sign.has('-') { -41 } else { 41 }, 2)
    expect Length.read("{sign}{whole}{joint}{fraction}") == if is_joined { meant } else { none }
  }
}

expect Length.read("-1 1/4") == inches(-5, 4)
expect Length.read("-½") == inches(-1, 2)
expect Length.read(".0625") == inches(1, 16)
expect Length.read("10000") == Length(max_ticks)

test "what isn't a length is refused" {
  written =
    each("", "-", ".", "1/0", "211/2", "2/2", "1 2", "1.5 1/2", "1/2/3", "--1", "1e3", "1,5")
  expect Length.read(written) is none
}

test "what would be rounded or overflow is refused" {
  written = each("1/17", "1/512", "0.33333", "10000 1/2", "9223372036854775807 1/2")
  expect Length.read(written) is none
}

test "thirds and tenths add up exactly" {
  denominator = each(3, 10)
  part = inches(1, denominator) else panic("it's exact")
  expect "{part * denominator}" == "1"
}

type Whole = Int where 0 <= it < 10_000
type Denominator = Int where 2 <= it <= 300

test "any fraction is read exactly, or refused if it can't be" (
  whole: Whole,
  part: u16,
  denominator: Denominator,
) {
  (numerator, sign) = (Int(part) % denominator, each("", "-"))
  read = Length.read("{sign}{whole} {numerator}/{denominator}")
  scaled = (whole * denominator + numerator) * ticks_per_inch * if sign == "-" { -1 } else { 1 }
  if read is some(length) {
    expect Int(length) * denominator == scaled
  } else {
    expect scaled % denominator != 0
  }
}

test "every fraction that the README promises is kept" {
  denominator = each(2, 3, 4, 5, 6, 7, 8, 9, 10, 11, 12, 13, 14, 15, 16, 32, 64, 128, 256, 10_000)
  expect Length.read("1/{denominator}").map(length => Int(length) * denominator) == ticks_per_inch
}

test "a length prints in lowest terms" {
  expect ["20.5", "0.375", "-1.25", "0", "7"].filter_map(Length.read).map(length => length.signed())
    == ["+20 1/2", "+3/8", "-1 1/4", "0", "+7"]
}

test "a fraction exceeds a limit by however little, either way" {
  (sign, limit, parts) = (each(1, -1), Margin(Length(ticks_per_inch)), 19 * ticks_per_inch)
  expect not Fraction.new(sign * parts, parts).exceeds(limit)
  expect Fraction.new(sign * (parts + 1), parts).exceeds(limit)
}

test "a fraction goes to the nearest multiple, and a tie to the one nearer zero" (
  ticks: i16,
  parts: Denominator,
  step: Denominator,
) {
  nearest = Fraction.new(ticks, parts * ticks_per_inch).nearest_multiple(Length(step))
  below = Int(ticks).floor_div(parts * step) * step
  expect [below, below + step].min_by(near => ((near * parts - ticks).abs(), near.abs()))
    == Int(nearest)
}

test "any length reads back from its text" (length: Change) {
  expect Length.read("{length}") == length
}

test "any text is read or refused" (text: Str) {
  if Length.read(text) is some(length) { expect Change.of(length) is not none }
}
