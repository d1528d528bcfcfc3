import server/scenarios
import ./answers { in_eighths, printed_cuts, printed_row, sections }
import ./chart { PointSpec }
import ./command { expect_report, tee_settings }
import ./fixtures {
  chart_of, chart_spec, chest, readings, report_on, stage_spec, washed_only_chest,
}
import ./jobs { each_job, judged }
import ./judge { judge }
import ./plain
import ./sheet { Reading }

test "a report lists the measures, the cause and the adjustments" {
  expected = """
    Tee: CORRECT
    Not sampled: XL

    Chest (flat): correct, as adjusting the pattern would clear every fault
      Size  Sample  Stage     Measured  Target  Tolerance  Off by
      S     1       unwashed  19 1/3    19      +1/2 -1/4  +1/3
      M     1       unwashed  20        20      +1/2 -1/4  0
      L     1       unwashed  20 2/3    21      +1/2 -1/4  -1/3    OUT
      M     1       washed    19        none
      Likely causes:
        pattern error: every increase is off by -1/3
      Adjustments:
        Size  Pattern, flat  Pattern, full
        S     -1/3           -2/3
        L     +1/3           +2/3
        XL    +2/3           +1 1/3

    """
  expect report_on(chart_spec([chest()]), "L 20 2/3, S 19 1/3, M 20", "M 19") == expected
}

test "each kind of fault is spelled out" {
  point = PointSpec { ..chest(), unwashed: stage_spec("20", "1/2"), max_shrinkage_percent: 3 }
  text = report_on(chart_spec([point]), "S 19 1/2, M 20, L 19 7/8", "M 19")
  expect text.contains(
    "reversed from M sample 1 to L sample 1, unwashed: -1/8, where it should grow"
  )
  expect text.contains(
    "step from M sample 1 to L sample 1, unwashed: -1/8, where the chart has +1/2"
  )
  expect text.contains("M sample 1 shrank from 20 to 19: 5.00%, where the limit is 3.00%")
  expect text.ends_with("causes:\n    uneven sewing: L sample 1\n    shrinkage: M sample 1\n")
}

test "each kind of pattern error is spelled out" {
  expect report_on(chart_spec([chest()]), "S 20, M 21, L 22").contains("every size is off by +1\n")
  expect report_on(chart_spec([chest()]), "S 19 1/2, M 21, L 22 1/2")
    .contains("is off by +1/2, and M by +1\n")
  expect report_on(chart_spec([chest()]), "M 20, L 22, XL 23")
    .contains("increase leaves L to XL off by +1\n")
  expect report_on(chart_spec([chest()]), "L 20, L 20")
    .contains("L has an error of its own, of -1\n")
}

fn for_every_size(columns: Str) -> Text {
  ["S ", "M ", "L ", "XL"].map(size => "    {size}    {columns}\n").join("")
}

test "an adjustment is given on each basis that the point has" {
  expect report_on(chart_spec([PointSpec { ..chest(), basis: :full }]), "M 21, M 21")
    .ends_with("Size  Pattern, flat  Pattern, full\n" + for_every_size("-1/2           -1"))
  expect report_on(chart_spec([PointSpec { ..chest(), basis: :straight }]), "M 20 1/2, M 20 1/2")
    .ends_with("Advised adjustments:\n    Size  Pattern\n" + for_every_size("-1/2"))
}

test "advice that's over the limit gives the error, and says why there's no adjustment" {
  expected = """
      Likely causes:
        pattern error: the base size M is off by -2, and the other sizes are graded from it
      Advised adjustments:
        none, as they'd be more than the largest adjustment allowed

    """
  loose = PointSpec { ..chest(), unwashed: stage_spec("20", "1", "2", "2") }
  expect report_on(chart_spec([loose]), "M 18, M 18").ends_with(expected)
}

test "an adjustment to a washed target shows what's left after washing" {
  expect report_on(chart_spec([washed_only_chest()]), "M 19, M 19", "M 18, M 18")
    .ends_with("Left after washing, flat\n" + for_every_size("+1 1/18        +2 1/9         +1"))
}

test "a name can't forge a line of the report" {
  chart = chart_of(chest())
  rows = readings(:unwashed, "M 25").map(row => Reading { ..row, sample: "1\nTee: APPROVE" })
  expect not report(chart, judge(chart, rows)).contains("\nTee: APPROVE")
}

test "a report's cuts agree in both bases, and with what's left after washing" (seed: u64) {
  job = each_job(seed).with_and_without_unit()
  findings = judged(job).findings
  for at, section in sections(job) {
    point = job.points[at]
    for size, cut in printed_cuts(job, point, section) {
      change = in_eighths(findings[at].adjustments[size].change)
      gain = if point.unwashed is none {
        cut.times(plain.share_of_cut_left(job, point))
      } else {
        cut
      }

      expect gain.equals(change)
      cells = printed_row(section, size) else continue
      if point.basis is not :straight { expect cells[1].equals(cells[0].plus(cells[0])) }
      if point.unwashed is none { expect cells[cells.size - 1].equals(change) }
    }
  }
}

test "a report says why advice is withheld, unless even the exact advice would fail"
    with scenarios {
  chart = """
    max_adjustment,1
    adjustment_unit,1/4
    point,stage,basis,plus,minus,S,M,L
    Sweep,unwashed,flat,2,2,29,30,31
    Waist,unwashed,flat,1/2,0,15,16,17
    Chest,unwashed,flat,1/2,1/4,19,20,21
    Chest,washed,flat,1/2,1/4,18 1/2,19 1/2,20 1/2

    """
  sheet = """
    point,stage,basis,M #1,M #2
    Sweep,unwashed,flat,-1 1/2,-1 1/2
    Waist,unwashed,flat,+3/16,+3/16
    Chest,unwashed,flat,+3/8,+3/8
    Chest,washed,flat,ok,

    """
  expected = """
    Tee: APPROVE
    Not sampled: S, L

    Sweep (flat): approve, as it meets the chart
      Size  Sample  Stage     Measured  Target  Tolerance  Off by
      M     1       unwashed  28 1/2    30      +2 -2      -1 1/2
      M     2       unwashed  28 1/2    30      +2 -2      -1 1/2
      Likely causes:
        pattern error: the base size M is off by -1 1/2, and the other sizes are graded from it
      Advised adjustments:
        none, as they'd be more than the largest adjustment allowed

    Waist (flat): approve, as it meets the chart
      Size  Sample  Stage     Measured  Target  Tolerance  Off by
      M     1       unwashed  16 3/16   16      +1/2 -0    +3/16
      M     2       unwashed  16 3/16   16      +1/2 -0    +3/16
      Likely causes:
        pattern error: the base size M is off by +3/16, and the other sizes are graded from it
      Advised adjustments:
        none, as the nearest that can be marked would make the samples fail

    Chest (flat): approve, as it meets the chart
      Size  Sample  Stage     Measured  Target  Tolerance  Off by
      M     1       unwashed  20 3/8    20      +1/2 -1/4  +3/8
      M     2       unwashed  20 3/8    20      +1/2 -1/4  +3/8
      M     1       washed    19 1/2    19 1/2  +1/2 -1/4  0

    """
  expect_report(tee_settings + chart, sheet, 0, expected)
}
