// Looks for the errors that a pattern makes. Those repeat from sample to sample, while sewing
// scatters.
import ./chart { Criteria }
import ./length { Length, max_ticks }
import ./slope { best_slope }

// How far one sample is above its target.
pub data Deviation { size: Size, amount: Length }

// Each amount is how much too large the pattern is.
pub type PatternError =
  | shared(SharedError)
  | grade(GradeError)
  | step(StepError)
  | size(SizeError)
  | base(BaseError)
  | assumed(AssumedError)

// Every size is off by the same amount.
pub data SharedError { amount: Length }

// Every increase is off by `per_size`.
pub data GradeError { base_size: Size, at_base: Length, per_size: Length }

// One increase is wrong, which carries to the sizes `first` through `last`, away from the base.
pub data StepError { first: Size, last: Size, amount: Length }

// One size's own pattern is off.
pub data SizeError { size: Size, amount: Length }

// The base size is off. No other was sampled, and they're assumed to share its error.
pub data BaseError { amount: Length }

// `size` wasn't sampled, and is taken to be off like the sampled size `like`.
pub data AssumedError { size: Size, like: Size, amount: Length }

pub fn PatternError.at(self, size: Size) -> Length {
  match self {
    :shared(error) => error.amount
    :grade(error) => error.at_base + error.per_size * (size - error.base_size)
    :step(error) => if error.first <= size <= error.last { error.amount } else { 0 }
    :size(error) => if size == error.size { error.amount } else { 0 }
    :base(error) => error.amount
    :assumed(error) => if size == error.size { error.amount } else { 0 }
  }
}

// `below` and `above` are how far a well-sewn sample may be from its pattern.
pub data Search {
  size_count: Size,
  base_size: Size,
  below: Length,
  above: Length,
  criteria: Criteria,
}

pub fn Search.is_well_sewn(self, amount: Length) -> Bool { -@below <= amount <= @above }

spec fn Search.are_alike(self, amounts: [Length]) -> Bool {
  every a in amounts {
    every b in amounts { Int(a) - Int(b) <= Int(@below) + Int(@above) }
  }
}

spec fn Search.fits_all(self, amounts: [Length], common: Length) -> Bool {
  every amount in amounts { -Int(@below) <= Int(amount) - Int(common) <= Int(@above) }
}

// Every sample is off by more than twice what sewing allows, and sewing explains how they differ.
pub spec fn Search.are_off_alike(self, deviations: [Deviation]) -> Bool {
  @below >= 0 and @above >= 0 and every a in deviations {
    a.size < @size_count
      and (Int(a.amount) > 2 * Int(@above) or Int(a.amount) < -2 * Int(@below))
      and every b in deviations { Int(a.amount) - Int(b.amount) <= Int(@below) + Int(@above) }
  }
}

spec fn sizes_among(deviations: [Deviation], size_count: Int) -> [Int] {
  range_list(0, size_count).filter(size => deviations.any(each => each.size == size))
}

pub spec fn Search.has_enough_sizes(self, deviations: [Deviation]) -> Bool {
  sizes_among(deviations, @size_count).size >= @criteria.min_sizes
}

pub spec fn Search.has_enough_of_one_size(self, deviations: [Deviation]) -> Bool {
  deviations.size >= @criteria.min_samples
    and every each in deviations { each.size == deviations[0].size }
}

pub spec fn Search.is_explained_by(self, deviations: [Deviation], amount: Length) -> Bool {
  every each in deviations {
    -Int(@below) <= Int(each.amount) - Int(amount) <= Int(@above)
  }
}

// The error is across sizes, or it's the own error of a size that has a sample.
pub spec fn is_measured(error: PatternError, deviations: [Deviation]) -> Bool {
  is_across_sizes(error)
    or (error is :size(own) and any each in deviations { each.size == own.size })
}

pub spec fn is_across_sizes(error: PatternError) -> Bool {
  error is :shared(_) | :grade(_) | :step(_)
}

// Returns at most one error across sizes, and then any that single sizes have on top of it.
pub fn Search.find_errors(self, deviations: [Deviation]) -> List<PatternError> {
  // One badly sewn sample never puts the pattern in doubt.
  claim if deviations.count(each => not @is_well_sewn(each.amount)) <= 1 { result.is_empty() }

  claim every error in result { is_measured(error, deviations) }

  // An error that every sample plainly shows is never missed.
  claim if @are_off_alike(deviations) and @has_enough_sizes(deviations) {
    result.size == 1 and result[0] is :shared(error) and @is_explained_by(deviations, error.amount)
  }

  claim if @are_off_alike(deviations) and @has_enough_of_one_size(deviations) {
    result.size == 1
      and result[0] is :size(error)
      and error.size == deviations[0].size
      and @is_explained_by(deviations, error.amount)
  }

  if @count_strays(deviations) <= 1 { return [] }
  first_try = @with_size_errors(@find_error_across_sizes(deviations), deviations)
  unexplained = @count_unexplained(first_try, deviations)
  if unexplained == 0 and first_try.size == 1 { return first_try }

  // Good sewing can hide a grade from the steps between sizes. But a search also draws grades
  // through other errors, so what it finds has to explain more, or as much with fewer errors.
  grades = @grade_candidates(deviations, best_slope(deviations, @below + @above))
    .filter(grade => not @rests_on_one_sample(grade, deviations))
  grade = @best_across_sizes(grades, deviations) else return first_try
  graded = @with_size_errors(grade, deviations)
  is_better = (@count_unexplained(graded, deviations), graded.size) < (unexplained, first_try.size)
  if is_better { graded } else { first_try }
}

// One amount for all sizes and a single badly sewn sample would account for as much.
fn Search.rests_on_one_sample(self, grade: PatternError, deviations: [Deviation]) -> Bool {
  @shared_candidates(deviations).any(shared => {
    @fitting(shared, deviations).size + 1 >= @fitting(grade, deviations).size
  })
}

fn Search.count_unexplained(self, errors: [PatternError], deviations: [Deviation]) -> Int {
  deviations.count(
    each => not @is_well_sewn(each.amount - errors.sum(error => error.at(each.size)))
  )
}

// The error across sizes, if there is one, and then any that single sizes have on top of it.
fn Search.with_size_errors(
  self,
  across: PatternError?,
  deviations: [Deviation],
) -> List<PatternError> {
  claim every error in result { error == across or is_measured(error, deviations) }
  claim if across is some(:shared(error)) and @is_explained_by(deviations, error.amount) {
    result.size == 1 and result[0] == across
  }

  claim if across is none and @are_off_alike(deviations) and @has_enough_of_one_size(deviations) {
    result.size == 1
      and result[0] is :size(error)
      and error.size == deviations[0].size
      and @is_explained_by(deviations, error.amount)
  }

  var errors = List<PatternError>(), rest = copy deviations
  if across is some(error) {
    rest = without(error, deviations)
    errors.push(error)
  }

  for size in 0..@size_count {
    invariant if across is none
        and @are_off_alike(deviations)
        and @has_enough_of_one_size(deviations) {
      if size <= deviations[0].size {
        errors.is_empty()
      } else {
        errors.size == 1
          and errors[0] is :size(error)
          and error.size == deviations[0].size
          and @is_explained_by(deviations, error.amount)
      }
    }

    if @find_size_error(size, rest.filter(each => each.size == size)) is some(error) {
      errors.push(error)
    }
  }

  errors
}

fn without(error: PatternError, deviations: [Deviation]) -> List<Deviation> {
  deviations.map(each => Deviation { ..each, amount: each.amount - error.at(each.size) })
}

fn Search.count_strays(self, deviations: [Deviation]) -> Int {
  deviations.count(each => not @is_well_sewn(each.amount))
}

fn Search.find_error_across_sizes(self, deviations: [Deviation]) -> PatternError? {
  claim if @are_off_alike(deviations) and @has_enough_sizes(deviations) {
    result is some(:shared(error)) and @is_explained_by(deviations, error.amount)
  }

  claim if @has_enough_of_one_size(deviations) { result is none }
  claim if result is some(error) { is_across_sizes(error) }

  candidates = @shared_candidates(deviations)
    + @grade_candidates(deviations, median(@errors_per_size(deviations)))
    + @step_candidates(deviations)
  @best_across_sizes(candidates, deviations)
}

// The error that leaves the fewest samples unexplained wins, and of equals the first.
fn Search.best_across_sizes(
  self,
  candidates: [PatternError],
  deviations: [Deviation],
) -> PatternError? {
  spec is_plain_error = @are_off_alike(deviations)
    and @has_enough_sizes(deviations)
    and candidates.first() is some(:shared(error))
    and @is_explained_by(deviations, error.amount)
  claim if is_plain_error { result == candidates[0] }
  claim if result is some(error) { candidates.has(error) }
  claim if @has_enough_of_one_size(deviations) { result is none }

  holding = candidates.filter(error => @holds_across_sizes(error, deviations))
  unexplained = holding.map(error => @count_strays(without(error, deviations)))
  proof if is_plain_error {
    prove holding.size > 0 and holding[0] == candidates[0]
    prove unexplained[0] == 0
  }

  holding[try unexplained.find_min_by(count => count)]
}

fn Search.holds_across_sizes(self, error: PatternError, deviations: [Deviation]) -> Bool {
  claim if @are_off_alike(deviations)
      and @has_enough_sizes(deviations)
      and error is :shared(shared)
      and @is_explained_by(deviations, shared.amount) {
    result
  }

  claim if @has_enough_of_one_size(deviations) { not result }

  fitting = @fitting(error, deviations)
  strays = fitting.filter(each => not @is_well_sewn(each.amount))

  // Any two sizes lie on a line, so a grade needs three.
  min_sizes = if error is :grade(_) { max(@criteria.min_sizes, 3) } else { @criteria.min_sizes }
  @is_convincing(error, deviations)
    and count_sizes(fitting) >= min_sizes
    and count_sizes(strays) >= 2
}

fn Search.find_size_error(self, size: Size, deviations: [Deviation]) -> PatternError? {
  claim if result is some(error) {
    error is :size(own) and own.size == size and not deviations.is_empty()
  }

  claim if every each in deviations { -@below <= each.amount <= @above } { result is none }
  claim if @are_off_alike(deviations)
      and @has_enough_of_one_size(deviations)
      and deviations[0].size == size {
    result is some(:size(error))
      and error.size == size
      and @is_explained_by(deviations, error.amount)
  }

  amount = try @common_amount(deviations.map(each => each.amount))
  error = PatternError.size(SizeError { size, amount })
  fitting = @fitting(error, deviations)
  is_repeated = fitting.size >= @criteria.min_samples and @count_strays(fitting) >= 2
  if is_repeated and @is_convincing(error, deviations) { error } else { none }
}

// The error fits most samples, fits more than a true pattern would, and is too large for sewing.
fn Search.is_convincing(self, error: PatternError, deviations: [Deviation]) -> Bool {
  fitting = @fitting(error, deviations)
  fitting.size * 2 > deviations.size
    and fitting.size > deviations.size - @count_strays(deviations)
    and fitting.any(each => not @is_well_sewn(error.at(each.size)))
}

fn Search.fitting(self, error: PatternError, deviations: [Deviation]) -> List<Deviation> {
  deviations.filter(each => @is_well_sewn(each.amount - error.at(each.size)))
}

fn count_sizes(deviations: [Deviation]) -> Int {
  claim if every each in deviations { each.size == deviations[0].size } { result <= 1 }
  claim every size_count: Size { sizes_among(deviations, size_count).size <= result }

  sizes = Set.of(deviations.map(each => each.size))
  prove every size_count: Size { sizes_among(deviations, size_count).size <= sizes.size } by {
    pigeonhole(
      sizes_among(deviations, size_count),
      size => size,
      sizes.keys().map(size => Int(size)),
    )
  }

  sizes.size
}

fn Search.shared_candidates(self, deviations: [Deviation]) -> List<PatternError> {
  claim every candidate in result { is_across_sizes(candidate) }
  claim if @are_off_alike(deviations) and not deviations.is_empty() {
    result.size == 1 and result[0] is :shared(error) and @is_explained_by(deviations, error.amount)
  }

  amount = @common_amount(deviations.map(each => each.amount)) else return []
  [:shared(SharedError { amount })]
}

fn Search.grade_candidates(self, deviations: [Deviation], error: Length?) -> List<PatternError> {
  claim every candidate in result { is_across_sizes(candidate) }

  per_size = error else return []

  // No pattern has a grade that adds up to more than the longest length.
  if per_size == 0 or Int(per_size.abs()) > max_ticks / @size_count { return [] }
  slope = GradeError { base_size: @base_size, at_base: 0, per_size }
  rest = without(:grade(slope), deviations).map(each => each.amount)
  at_base = @common_amount(rest) else return []
  shifted = PatternError.grade(GradeError { ..slope, at_base })

  // An error at the base that sewing could account for is left out, if as many samples fit then.
  if @is_well_sewn(at_base) { [:grade(slope), shifted] } else { [shifted] }
}

// How much the deviation grows for each size, from each measured size to the next.
fn Search.errors_per_size(self, deviations: [Deviation]) -> List<Length> {
  var errors = List<Length>(), previous: Deviation? = none
  for size in 0..@size_count {
    amount = median(amounts_of(deviations, size, size)) else continue
    if previous is some(smaller) {
      (growth, steps) = (amount - smaller.amount, size - smaller.size)
      if growth % steps == 0 { errors.push(growth / steps) }
    }

    previous = Deviation { size, amount }
  }

  errors
}

// A step is only a candidate if both its sizes were measured. Otherwise there's no telling which
// side of it the unmeasured size is on.
fn Search.step_candidates(self, deviations: [Deviation]) -> List<PatternError> {
  claim every candidate in result { is_across_sizes(candidate) }

  var candidates = List<PatternError>()
  measured = Set.of(deviations.map(each => each.size))
  for size in 1..@size_count {
    if not measured.has(size - 1) or not measured.has(size) { continue }
    (first, last) = if size > @base_size { (size, @size_count - 1) } else { (0, size - 1) }
    amount = @common_amount(amounts_of(deviations, first, last)) else continue
    candidates.push(:step(StepError { first, last, amount }))
  }

  candidates
}

fn amounts_of(deviations: [Deviation], first: Size, last: Size) -> List<Length> {
  deviations.filter(each => first <= each.size <= last).map(each => each.amount)
}

// The amount that the most samples are well sewn around, and of those the nearest to the median.
// It's never an average, so it stays a fraction that's on the tape.
fn Search.common_amount(self, amounts: [Length]) -> Length? {
  claim if not amounts.is_empty() and @are_alike(amounts) {
    result is some(common) and @fits_all(amounts, common)
  }

  middle = try median(amounts)
  edges = amounts.map(amount => amount - @above) + amounts.map(amount => amount + @below)
  choices = [middle] + Set.of(edges).keys().sorted()
  misfits = choices.map(common => {
    (amounts.count(amount => not @is_well_sewn(amount - common)), (common - middle).abs())
  })

  // If any amount fits them all, so does the lowest one that fits the largest.
  proof if amounts.find_max_by(amount => amount) is some(largest) and @are_alike(amounts) {
    prove Int(edges[largest]) == Int(amounts[largest]) - Int(@above)
    prove choices.has(edges[largest])
    prove @fits_all(amounts, edges[largest])
  }

  best = try misfits.find_min_by(misfit => misfit)
  prove every at, common in choices {
    (misfits[at].0 == 0) == @fits_all(amounts, common) and misfits[at].0 >= 0
  }

  prove if @are_alike(amounts) {
    any common in choices { @fits_all(amounts, common) }
  }

  choices[best]
}

// Of two in the middle, this takes the one nearer zero, so as not to overcorrect.
fn median(amounts: [Length]) -> Length? {
  if amounts.is_empty() { return none }
  sorted = amounts.sorted()
  (low, high) = (sorted[(sorted.size - 1) / 2], sorted[sorted.size / 2])
  if low.abs() <= high.abs() { low } else { high }
}
