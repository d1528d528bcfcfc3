// Reads back the library's answer to a generated job, in the plain model's terms.
import ./jobs { Job, JobPoint, judged, size_names }
import ./judge { Finding }
import ./length { Fraction }
import ./plain { Ratio }
import ./report { report }
import ./sheet { Sample }

pub fn is_garment(sample: Sample, garment: Int) -> Bool { sample.label.ends_with(" {garment}") }

// A label keeps the spelling that it had first, so they're compared in one case.
pub fn blames_in(finding: Finding) -> Set<Text> {
  Set.of(finding.other_causes.map(blame => "{blame.cause.name} {blame.sample.label.lower_ascii()}"))
}

pub fn in_eighths(inches: Fraction) -> Ratio {
  Ratio { top: inches.numerator * 8, bottom: inches.denominator }
}

// Reads inches such as -1 2/19, and returns them in eighths.
fn read_cut(written: Str) -> Ratio {
  eighths = if written.starts_with("-") { -8 } else { 8 }
  var total = Ratio { top: 0 }
  for word in written.trim_chars(ascii_set("+-")).words() {
    (top, bottom) = word.cut('/')
    total = total.plus(Ratio { top: number(top) * eighths, bottom: number(bottom else "1") })
  }

  total
}

fn number(digits: Str) -> Int { digits.to_int() else panic("a cut is written in digits") }

// The report's section for each point.
pub fn sections(job: Job) -> List<Text> {
  report(job.chart(), judged(job)).split_text("\n\n").map(section => Text(section))[1..]
}

// The cells after the size's name, in its row of a point's table of adjustments.
pub fn printed_row(section: Str, size: Int) -> List<Ratio>? {
  printed = try section.cut_text("djustments:\n").1
  row = try printed.lines().first_where(line => line.words().first() == size_names[size])
  cells = row.split_text("  ").filter(cell => not cell.is_blank())
  cells[1..].map(cell => read_cut(cell.trim()))
}

// What a point's section of the report says to add to each size's pattern, on its own basis.
pub fn printed_cuts(job: Job, point: JobPoint, section: Str) -> List<Ratio> {
  List.filled_by(job.size_count, size => {
    cells = printed_row(section, size) else return Ratio { top: 0 }
    cells[if point.basis is :full { 1 } else { 0 }]
  })
}
