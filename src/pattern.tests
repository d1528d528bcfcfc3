import ./fixtures { chart_spec, inch }

// Sizes 0 to 4, with the base at 1, and sewing that's good to 1/8.
fn five_sizes() -> Search {
  play = inch("1/8")
  Search {
    size_count: 5,
    base_size: 1,
    below: play,
    above: play,
    criteria: chart_spec([]).criteria,
  }
}

// Sizes are separated by |, and the samples of one size by commas.
fn errors(written: Str, search: Search = five_sizes()) -> Text {
  var deviations = List<Deviation>()
  for size, samples in written.split('|').list() {
    if samples.is_blank() { continue }
    for amount in samples.split(',') { deviations.push(Deviation { size, amount: inch(amount) }) }
  }

  search.find_errors(deviations).map(describe).join(", ")
}

fn describe(error: PatternError) -> Text {
  match error {
    :shared(shared) => "shared {shared.amount}"
    :grade(grade) => "grade {grade.at_base} by {grade.per_size}"
    :step(step) => "sizes {step.first}-{step.last} {step.amount}"
    :size(one) => "size {one.size} {one.amount}"
    :base(base) => "base {base.amount}"
    :assumed(one) => "size {one.size} like {one.like}"
  }
}

test "an error is shared when most samples have it, in enough sizes" {
  expect errors("3/4 | 5/8 | 3/4 | 7/8") == "shared 3/4"
  expect errors("-1/2 | | -1/2 | | -1/2") == "shared -1/2"
  expect errors("3/4 | 3/4 | -1/2 | 3/4") == "shared 3/4"
  expect errors("1/2 | 3/4 | 1/2 | 3/4") == "shared 5/8"
  expect errors("3/4 | 3/4") == ""
}

test "the criteria say how many sizes and samples it takes" {
  usual = five_sizes()
  loose = Search { ..usual, criteria: Criteria { ..usual.criteria, min_sizes: 2, min_samples: 3 } }
  expect errors("3/4 | 3/4", loose) == "shared 3/4"
  expect errors("1/2 | 1", loose) == ""
  expect errors("| 1, 1", loose) == ""
  expect errors("| 1, 1, 1", loose) == "size 1 1"
}

test "an error that grows with the size is in the grade" {
  expect errors("-1/2 | 0 | 1/2 | 1") == "grade 0 by 1/2"
  expect errors("1 1/4 | 1 | 3/4 | 1/2 | 1/4") == "grade 1 by -1/4"
  expect errors("-1/3 | | 1/3 | | 1") == "grade 0 by 1/3"
}

test "one wrong increase carries away from the base size" {
  expect errors("0 | 0 | 0 | 1 | 1") == "sizes 3-4 1"
  expect errors("-1 | -1 | 0 | 0", Search { ..five_sizes(), base_size: 2 }) == "sizes 0-1 -1"
  expect errors("0 | 0 | | 1 | 1") == ""
}

test "a size's own pattern is blamed only when its samples agree" {
  expect errors("0 | 0 | 3/4, 3/4 | 0") == "size 2 3/4"
  expect errors("1 | 1 | 1 1/2, 1 1/2 | 1") == "shared 1, size 2 1/2"
  expect errors("0 | 0 | 3/4, -3/4 | 0") == ""
  expect errors("0 | 0 | 3/4 | 0") == ""
}

test "a grade isn't drawn through errors that explain the samples as well" {
  expect errors("0 | 0 | 0 | 3/8 | 3/8") == "sizes 3-4 3/8"
  expect errors("0 | 1/2, 1/2 | 1/2, 1/2 | 0") == "size 1 1/2, size 2 1/2"
  expect errors("1 | 1 | 1 1/2, 1 1/2, 1 1/2 | 1, 1") == "shared 1, size 2 1/2"
}

test "a grade that explains every sample is preferred to an error in each size" {
  expect errors("-3/8, -3/8 | -1/8, -1/8 | 5/8, 5/8 | 7/8, 7/8") == "grade 0 by 1/2"
}

test "scatter isn't a pattern error" {
  expect errors("3/4 | -1/2 | 1/4 | -1") == ""
  expect errors("0, 0 | 0, 1/4 | 0, 1/4") == ""
  expect errors("-1/8 | 0 | 1/4") == ""
}

type Eighths = Int where -16 <= it <= 16
type Noise = Int where -2 <= it <= 2

test "a shared error is found under any good sewing" (error: Eighths, noise: [Noise; 5]) {
  if error.abs() <= 2 { return }
  (eighth, sixteenth) = (inch("1/8"), inch("1/16"))
  deviations =
    List.filled_by(5, size => Deviation { size, amount: eighth * error + sixteenth * noise[size] })
  [:shared(found)] = five_sizes().find_errors(deviations) else panic("it should be shared")
  expect (found.amount - eighth * error).abs() <= eighth
}

test "one botched sample doesn't turn a shared error into a wrong grade" (
  error: Eighths,
  botch: Eighths,
) {
  count = each(3..=5)
  botched = each(0..count)
  deviations = List.filled_by(count, size => {
    Deviation { size, amount: inch("1/8") * (error + if size == botched { botch } else { 0 }) }
  })

  expect five_sizes().find_errors(deviations).all(found => found is not :grade(_))
}

type SizeAt = Int where 0 <= it < 5
type Slope = Int where 9 <= it <= 24  // in 24ths of an inch, so that it may be a third

// Every size is sampled, and some more than once. One more sample may be botched.
test "a wrong grade is found under any good sewing" (
  slope: Slope,
  at_base: Eighths,
  noise: [Noise; 5],
  more: List<(SizeAt, Noise)>,
  botched: (SizeAt, Eighths)?,
) {
  (search, per_size) = (five_sizes(), inch("1/24") * slope * each(1, -1))
  var sewing = List.filled_by(5, size => (size, inch("1/16") * noise[size]))
  for (size, off) in more { sewing.push((size, inch("1/16") * off)) }
  if botched is some((size, off)) { sewing.push((size, inch("1/8") * off)) }
  deviations = sewing.map(((size, off)) => {
    Deviation { size: Size(size), amount: inch("1/8") * at_base + per_size * (size - 1) + off }
  })

  found = search.find_errors(deviations)
  unexplained = deviations.count(each => {
    (each.amount - found.sum(error => error.at(each.size))).abs() > inch("1/8")
  })

  expect unexplained <= if botched is none { 0 } else { 1 }
}
