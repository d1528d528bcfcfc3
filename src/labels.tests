// Which labels are one garment.
import random
import server/scenarios
import ./command { expect_report, tee_settings }
import ./fixtures { chart_of, chest, readings }
import ./jobs { each_job }
import ./judge { judge }
import ./report { report }
import ./sheet { BadReading, Reading, reconcile }

// Each list has the spellings of one label.
const spellings: List<List<Text>> = [
  ["0", "00", "০"],
  ["2", "02", "২", "০২", "0০2", " 02 "],
  ["20", "২০", "2০", "020"],
  ["1234567890123456789012", "০১২৩৪৫৬৭৮৯০১২৩৪৫৬৭৮৯০১২"],
  ["A2", "a২"],
  ["A02", "A০২"],
  ["2A"],
  ["02A", "০২a"],
  ["A"],
  ["0A"],
  ["0 2"],
  ["2.0"],
  ["+2"],
  ["#2"],
  ["२"],
  ["２"],
]

test "two labels are one garment just when they differ in case, Bengali digits or leading zeros" {
  (a, b) = (each(0..spellings.size), each(0..spellings.size))
  before = readings(:unwashed, "M 20")[0]
  for first in spellings[a] {
    for second in spellings[b] {
      rows = [Reading { ..before, sample: first }, Reading { ..before, sample: second }]
      if a == b {
        expect reconcile(chart_of(chest()), rows) fails BadReading { mismatch: :repeated, .. }
      }

      expect reconcile(chart_of(chest()), [rows[0], Reading { ..rows[1], stage: :washed }])
          .map(measure => measure.sample.label)
        == [first, if a == b { first } else { second }]
    }
  }
}

test "a label that's written two ways is one garment, and is held to the shrinkage limit"
    with scenarios {
  chart = """
    max_adjustment,1
    point,stage,basis,plus,minus,S,M,L,max_shrinkage_percent
    Chest,unwashed,flat,1/2,1/2,19 1/2,20 1/2,21 1/2,4
    Chest,washed,flat,1/2,1/2,19,20,21

    """
  sheet = """
    size,sample,point,stage,basis,inches
    M,1,Chest,unwashed,flat,20 1/2
    M,2,Chest,unwashed,flat,21
    M,03,Chest,unwashed,flat,20 3/4
    M,1,Chest,washed,flat,20
    M,২,Chest,washed,flat,19 1/2
    M,3,Chest,washed,flat,19 3/4

    """
  expected = """
    Tee: REMAKE
    Not sampled: S, L

    Chest (flat): remake, as it shrinks more than it may
      Size  Sample  Stage     Measured  Target  Tolerance  Off by
      M     1       unwashed  20 1/2    20 1/2  +1/2 -1/2  0
      M     2       unwashed  21        20 1/2  +1/2 -1/2  +1/2
      M     03      unwashed  20 3/4    20 1/2  +1/2 -1/2  +1/4
      M     1       washed    20        20      +1/2 -1/2  0
      M     2       washed    19 1/2    20      +1/2 -1/2  -1/2
      M     03      washed    19 3/4    20      +1/2 -1/2  -1/4
      Other faults:
        M sample 2 shrank from 21 to 19 1/2: 7.15%, where the limit is 4.00%
        M sample 03 shrank from 20 3/4 to 19 3/4: 4.82%, where the limit is 4.00%
      Likely causes:
        shrinkage: M sample 2, M sample 03

    """
  expect_report(tee_settings + chart, sheet, 1, expected)
}

// Writes the number in English or Bengali digits, after up to two zeros.
fn spelled_anyhow(edit rng: random.Rng, number: Str) -> Text {
  var label = ""
  for digit in ("0".repeat(rng.below(3)) + number).chars {
    label.push_char(
      if rng.chance(0.5) { digit } else { "০১২৩৪৫৬৭৮৯".char_list()[Int(digit) - Int('0')] }
    )
  }

  label
}

test "however each row spells its label, the report differs only in showing the first" (seed: u64) {
  var rng = random.new(seed), firsts = Map<Text, Text>()
  job = each_job(seed)
  numbered = job.readings().map(row => Reading { ..row, sample: Text(row.sample[4..]) })
  var mixed = copy numbered
  for edit row in mixed {
    label = spelled_anyhow(edit rng, row.sample)
    _ = firsts.get_or_insert(row.sample, label)
    row.sample = label
  }

  (plainly, anyhow) = (judge(job.chart(), numbered), judge(job.chart(), mixed))
  expect anyhow.measures.map(measure => measure.sample.label)
    == numbered.map(row => firsts[row.sample])
  numbers = Map.of(firsts.keys(), number => (firsts[number], number))
  expect words_of(report(job.chart(), anyhow), numbers)
    == words_of(report(job.chart(), plainly), numbers)
}

// A report's words, with each label in `numbers` put back as its number.
fn words_of(text: Str, numbers: Map<Text, Text>) -> List<Text> {
  text.replace(",", " ,").words().map(word => Text(numbers.get(word) else word))
}
