// A plain model of the rules in SPEC.md and NOTES.md. It shares no code with the library.
import ./chart { Stage }
import ./jobs { Job, JobPoint, Row }

// An exact number of eighths of an inch, or a share. `bottom` is positive.
pub data Ratio { top: i128, bottom: i128 = 1 }

pub fn Ratio.plus(self, other: Ratio) -> Ratio {
  Ratio { top: @top * other.bottom + other.top * @bottom, bottom: @bottom * other.bottom }
}

pub fn Ratio.minus(self, other: Ratio) -> Ratio { @plus(Ratio { ..other, top: -other.top }) }

pub fn Ratio.times(self, other: Ratio) -> Ratio {
  Ratio { top: @top * other.top, bottom: @bottom * other.bottom }
}

pub fn Ratio.equals(self, other: Ratio) -> Bool { @minus(other).top == 0 }

pub fn Ratio.is_within(self, low: Int, high: Int) -> Bool {
  @bottom * low <= @top <= @bottom * high
}

// What one garment measures at a point.
pub data Sewn { garment: Int, size: Int, stage: Stage, length: Ratio }

pub fn as_measured(point: JobPoint) -> List<Sewn> {
  point.rows.map(row => Sewn {
    garment: row.garment,
    size: row.size,
    stage: row.stage,
    length: Ratio { top: row.eighths },
  })
}

fn off_target(point: JobPoint, sewn: Sewn) -> Ratio? {
  sewn.length.minus(Ratio { top: try point.target(sewn.stage, sewn.size) })
}

pub fn is_out_of_tolerance(point: JobPoint, garments: [Sewn]) -> Bool {
  garments.any(sewn => {
    point.grade(sewn.stage) is some(grade)
      and off_target(point, sewn) is some(off)
      and not off.is_within(-grade.minus, grade.plus)
  })
}

fn pairs(garments: [Sewn]) -> List<(Sewn, Sewn)> {
  garments.flat_map(
    a => garments.filter(b => a.stage == b.stage and a.size < b.size).map(b => (a, b))
  )
}

pub fn reversals(point: JobPoint, garments: [Sewn]) -> List<(Sewn, Sewn)> {
  pairs(garments).filter(((a, b)) => {
    point.intended(a.stage, a.size) < point.intended(b.stage, b.size)
      and b.length.minus(a.length).top < 0
  })
}

pub fn wrong_steps(point: JobPoint, garments: [Sewn]) -> List<(Sewn, Sewn)> {
  pairs(garments).filter(((a, b)) => {
    not garments.any(other => other.stage == a.stage and a.size < other.size < b.size)
      and off_target(point, a) is some(a_off)
      and off_target(point, b) is some(b_off)
      and not b_off.minus(a_off).is_within(-point.step_tolerance, point.step_tolerance)
  })
}

pub fn is_reversed(point: JobPoint, garments: [Sewn]) -> Bool {
  not reversals(point, garments).is_empty()
}

pub fn has_wrong_step(point: JobPoint, garments: [Sewn]) -> Bool {
  not wrong_steps(point, garments).is_empty()
}

pub fn fits(point: JobPoint, garments: [Sewn]) -> Bool {
  not is_out_of_tolerance(point, garments)
    and not is_reversed(point, garments)
    and not has_wrong_step(point, garments)
}

// The share of each garment that was left after washing, if it was measured before as well.
fn shares_left(point: JobPoint) -> List<Ratio> {
  point.rows.filter(row => row.stage is :washed).filter_map(after => {
    before =
      try point.rows.first_where(row => row.garment == after.garment and row.stage is :unwashed)
    Ratio { top: after.eighths, bottom: before.eighths }
  })
}

fn is_too_little(point: JobPoint, share: Ratio) -> Bool {
  point.max_shrinkage is some(most) and share.top * 100 < share.bottom * (100 - most)
}

pub fn is_over_shrunk(point: JobPoint) -> Bool {
  shares_left(point).any(share => is_too_little(point, share))
}

pub fn is_past_limit(point: JobPoint, garment: Int) -> Bool {
  is_over_shrunk(JobPoint { ..point, rows: point.rows.filter(row => row.garment == garment) })
}

// A point with no limit of its own learns nothing from the washed readings of bad fabric.
pub fn is_left_out(job: Job, point: JobPoint, row: Row) -> Bool {
  row.stage is :washed
    and point.max_shrinkage is none
    and job.points.any(other => is_past_limit(other, row.garment))
}

pub fn passes(point: JobPoint) -> Bool {
  fits(point, as_measured(point)) and not is_over_shrunk(point)
}

// The share of a cut that's left after washing: the median of the garments that shrank within the
// limit, or if there are none, what the chart expects of the base size.
pub fn share_of_cut_left(job: Job, point: JobPoint) -> Ratio {
  rows = point.rows.filter(row => not is_left_out(job, point, row))
  var shares =
    shares_left(JobPoint { ..point, rows }).filter(share => not is_too_little(point, share))
  if shares.is_empty() {
    (some(before), some(after)) = (point.unwashed, point.washed) else return Ratio { top: 1 }
    return Ratio { top: after.base, bottom: before.base }
  }

  shares.sort_with((a, b) => a.minus(b).top > 0)
  shares[(shares.size - 1) / 2]
}

// The same garments, sewn alike from a pattern that has each size's cut added to it.
pub fn sewn_again(job: Job, point: JobPoint, cuts: [Ratio]) -> List<Sewn> {
  share = share_of_cut_left(job, point)
  as_measured(point).map(sewn => {
    cut = cuts[sewn.size]
    gain = if sewn.stage is :washed { cut.times(share) } else { cut }
    Sewn { ..sewn, length: sewn.length.plus(gain) }
  })
}

// With the pattern's `error` taken out, whether the making takes a washed reading further than the
// wash does, in the direction that it's off. It's none if there's no target, or no unwashed
// reading.
pub fn is_mostly_making(job: Job, point: JobPoint, after: Row, error: Ratio) -> Bool? {
  before =
    try point.rows.first_where(row => row.garment == after.garment and row.stage is :unwashed)
  target = Ratio { top: try point.target(:washed, after.size) }
  off = Ratio { top: after.eighths }.minus(error).minus(target)
  making = if point.target(:unwashed, after.size) is some(wanted) {
    Ratio { top: before.eighths - wanted }.minus(error)
  } else {
    Ratio { top: before.eighths }.times(share_of_cut_left(job, point)).minus(error).minus(target)
  }

  making.minus(off.minus(making)).top.sign() * off.top.sign() > 0
}

// Adds a unit at a time to the flat figure, for as long as that brings it nearer to the exact cut.
pub fn marked(job: Job, point: JobPoint, cut: Ratio) -> Ratio {
  unit = job.unit_sixteenths else return cut
  flat = if point.basis is :full { cut.times(Ratio { top: 1, bottom: 2 }) } else { cut }
  var count = 0
  while is_nearer(flat, (count + 1) * unit * flat.top.sign(), count * unit * flat.top.sign()) {
    count += 1
  }

  given = Ratio { top: count * unit * flat.top.sign(), bottom: 2 }
  if point.basis is :full { given.plus(given) } else { given }
}

// Goes a unit at a time on the flat figure, to the first amount that's at the cut or beyond it.
// `direction` is 1 for up, and -1 for down.
pub fn marked_toward(job: Job, point: JobPoint, cut: Ratio, direction: Int) -> Ratio {
  unit = job.unit_sixteenths else return cut
  step = Ratio { top: unit * direction, bottom: if point.basis is :full { 1 } else { 2 } }
  var count = 0
  while step.times(Ratio { top: count }).minus(cut).top * direction >= 0 { count -= 1 }
  while step.times(Ratio { top: count }).minus(cut).top * direction < 0 { count += 1 }
  step.times(Ratio { top: count })
}

// The samples have a fault, and these cuts would get "correct".
pub fn corrects(job: Job, point: JobPoint, cuts: [Ratio]) -> Bool {
  not passes(point)
    and not is_reversed(point, as_measured(point))
    and not is_over_shrunk(point)
    and fits(point, sewn_again(job, point, cuts))
    and cuts.all(cut => cut.is_within(-job.max_adjustment, job.max_adjustment))
}

// The nearest cuts, those rounded up and those rounded down.
pub fn roundings(job: Job, point: JobPoint, exact: [Ratio]) -> List<List<Ratio>> {
  [
    exact.map(cut => marked(job, point, cut)),
    exact.map(cut => marked_toward(job, point, cut, 1)),
    exact.map(cut => marked_toward(job, point, cut, -1)),
  ]
}

// The position in `roundings` of the cuts to give.
pub fn choice(job: Job, point: JobPoint, exact: [Ratio]) -> Int {
  if not corrects(job, point, exact) { return 0 }
  roundings(job, point, exact).find_where(cuts => corrects(job, point, cuts)) else 0
}

// `a` and `b` are in sixteenths.
fn is_nearer(wanted: Ratio, a: i128, b: i128) -> Bool {
  (wanted.top * 2 - a * wanted.bottom).abs() < (wanted.top * 2 - b * wanted.bottom).abs()
}

pub fn sampled_sizes(point: JobPoint) -> Set<Int> { Set.of(point.rows.map(row => row.size)) }

pub fn first_sampled_toward_base(point: JobPoint, from: Int) -> Int {
  var size = from
  while not sampled_sizes(point).has(size) { size += (point.base_size - size).sign() }
  size
}

pub fn is_complete(job: Job) -> Bool {
  sheet = job.points.flat_map(point => point.rows)
  job.points.all(point => {
    held = point.rows.filter(row => point.grade(row.stage) is not none)
    Stage.all.all(stage => point.grade(stage) is none or held.any(row => row.stage == stage))
      and (point.max_shrinkage is none or not shares_left(point).is_empty())
      and sheet.all(row => {
        own = held.filter(other => other.garment == row.garment)
        not own.is_empty()
          and (point.grade(row.stage) is none or own.any(other => other.stage == row.stage))
      })
  })
}

// Sewn again with these cuts, the samples would have no fault.
pub fn is_cleared_by(job: Job, point: JobPoint, cuts: [Ratio]) -> Bool {
  fits(point, sewn_again(job, point, cuts)) and not is_over_shrunk(point)
}
