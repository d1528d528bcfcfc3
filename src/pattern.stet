// Looks for the errors that a pattern makes. Those repeat from sample to sample, while sewing
// scatters.
pub module

import ./chart { Criteria }
import ./length { Length, max_ticks }

// How far one sample is above its target.
pub data Deviation { size: Size, amount: Length }

// Each amount is how much too large the pattern is.
pub type PatternError =
  | shared(SharedError)
  | grade(GradeError)
  | step(StepError)
  | size(SizeError)
  | base(BaseError)

// Every size is off by the same amount.
pub data SharedError { amount: Length }

// Every increase is off by `per_size`.
pub data GradeError { base_size: Size, at_base: Length, per_size: Length }

// One increase is wrong, which carries to the sizes `first` through `last`, away from the base.
pub data StepError { first: Size, last: Size, amount: Length }

// One size's own pattern is off.
pub data SizeError { size: Size, amount: Length }

// The base size is off. No other was sampled, and they're assumed to share its error.
pub data BaseError { amount: Length }

pub fn PatternError.at(self, size: Size) -> Length {
  match self {
    :shared(error) => error.amount
    :grade(error) => error.at_base + error.per_size * (size - error.base_size)
    :step(error) => if error.first <= size <= error.last { error.amount } else { 0 }
    :size(error) => if size == error.size { error.amount } else { 0 }
    :base(error) => error.amount
  }
}

// `below` and `above` are how far a well-sewn sample may be from its pattern.
pub data Search {
  size_count: Size,
  base_size: Size,
  below: Length,
  above: Length,
  criteria: Criteria,
}

pub fn Search.is_well_sewn(self, amount: Length) -> Bool { -@below <= amount <= @above }

// Returns at most one error across sizes, and then any that single sizes have on top of it.
pub fn Search.find_errors(self, deviations: [Deviation]) -> List<PatternError> {
  // One badly sewn sample never puts the pattern in doubt.
  claim if deviations.count(each => not @is_well_sewn(each.amount)) <= 1 { result.is_empty() }

  if @count_strays(deviations) <= 1 { return [] }
  var errors = List<PatternError>(), rest = copy deviations
  if @find_error_across_sizes(deviations) is some(error) {
    rest = without(error, deviations)
    errors.push(error)
  }

  for size in 0..@size_count {
    if @find_size_error(size, rest.filter(each => each.size == size)) is some(error) {
      errors.push(error)
    }
  }

  errors
}

fn without(error: PatternError, deviations: [Deviation]) -> List<Deviation> {
  deviations.map(each => Deviation { ..each, amount: each.amount - error.at(each.size) })
}

fn Search.count_strays(self, deviations: [Deviation]) -> Int {
  deviations.count(each => not @is_well_sewn(each.amount))
}

// The error that leaves the fewest samples unexplained wins, and of equals the simplest.
fn Search.find_error_across_sizes(self, deviations: [Deviation]) -> PatternError? {
  candidates =
    @shared_candidates(deviations) + @grade_candidates(deviations) + @step_candidates(deviations)
  candidates
    .filter(error => @holds_across_sizes(error, deviations))
    .min_by(error => @count_strays(without(error, deviations)))
}

fn Search.holds_across_sizes(self, error: PatternError, deviations: [Deviation]) -> Bool {
  fitting = @fitting(error, deviations)
  strays = fitting.filter(each => not @is_well_sewn(each.amount))

  // Any two sizes lie on a line, so a grade needs three.
  min_sizes = if error is :grade(_) { max(@criteria.min_sizes, 3) } else { @criteria.min_sizes }
  @is_convincing(error, deviations)
    and count_sizes(fitting) >= min_sizes
    and count_sizes(strays) >= 2
}

fn Search.find_size_error(self, size: Size, deviations: [Deviation]) -> PatternError? {
  amount = try @common_amount(deviations.map(each => each.amount))
  error = PatternError.size(SizeError { size, amount })
  fitting = @fitting(error, deviations)
  is_repeated = fitting.size >= @criteria.min_samples and @count_strays(fitting) >= 2
  if is_repeated and @is_convincing(error, deviations) { error } else { none }
}

// The error fits most samples, fits more than a true pattern would, and is too large for sewing.
fn Search.is_convincing(self, error: PatternError, deviations: [Deviation]) -> Bool {
  fitting = @fitting(error, deviations)
  fitting.size * 2 > deviations.size
    and fitting.size > deviations.size - @count_strays(deviations)
    and fitting.any(each => not @is_well_sewn(error.at(each.size)))
}

fn Search.fitting(self, error: PatternError, deviations: [Deviation]) -> List<Deviation> {
  deviations.filter(each => @is_well_sewn(each.amount - error.at(each.size)))
}

fn count_sizes(deviations: [Deviation]) -> Int { Set.of(deviations.map(each => each.size)).size }

fn Search.shared_candidates(self, deviations: [Deviation]) -> List<PatternError> {
  amount = @common_amount(deviations.map(each => each.amount)) else return []
  [:shared(SharedError { amount })]
}

fn Search.grade_candidates(self, deviations: [Deviation]) -> List<PatternError> {
  per_size = median(@errors_per_size(deviations)) else return []

  // No pattern has a grade that adds up to more than the longest length.
  if per_size == 0 or Int(per_size.abs()) > max_ticks / @size_count { return [] }
  slope = GradeError { base_size: @base_size, at_base: 0, per_size }
  rest = without(:grade(slope), deviations).map(each => each.amount)
  at_base = @common_amount(rest) else return []
  [:grade(GradeError { ..slope, at_base: if @is_well_sewn(at_base) { 0 } else { at_base } })]
}

// How much the deviation grows for each size, from each measured size to the next.
fn Search.errors_per_size(self, deviations: [Deviation]) -> List<Length> {
  var errors = List<Length>(), previous: Deviation? = none
  for size in 0..@size_count {
    amount = median(amounts_of(deviations, size, size)) else continue
    if previous is some(smaller) {
      (growth, steps) = (amount - smaller.amount, size - smaller.size)
      if growth % steps == 0 { errors.push(growth / steps) }
    }

    previous = Deviation { size, amount }
  }

  errors
}

// A step is only a candidate if both its sizes were measured. Otherwise there's no telling which
// side of it the unmeasured size is on.
fn Search.step_candidates(self, deviations: [Deviation]) -> List<PatternError> {
  var candidates = List<PatternError>()
  measured = Set.of(deviations.map(each => each.size))
  for size in 1..@size_count {
    if not measured.has(size - 1) or not measured.has(size) { continue }
    (first, last) = if size > @base_size { (size, @size_count - 1) } else { (0, size - 1) }
    amount = @common_amount(amounts_of(deviations, first, last)) else continue
    candidates.push(:step(StepError { first, last, amount }))
  }

  candidates
}

fn amounts_of(deviations: [Deviation], first: Size, last: Size) -> List<Length> {
  deviations.filter(each => first <= each.size <= last).map(each => each.amount)
}

// The amount that the most samples are well sewn around, and of those the nearest to the median.
// It's never an average, so it stays a fraction that's on the tape.
fn Search.common_amount(self, amounts: [Length]) -> Length? {
  middle = try median(amounts)
  edges = Set.of(amounts.flat_map(amount => [amount - @above, amount + @below])).keys()
  ([middle] + edges.sorted()).min_by(common => {
    (amounts.count(amount => not @is_well_sewn(amount - common)), (common - middle).abs())
  })
}

// Of two in the middle, this takes the one nearer zero, so as not to overcorrect.
fn median(amounts: [Length]) -> Length? {
  if amounts.is_empty() { return none }
  sorted = amounts.sorted()
  (low, high) = (sorted[(sorted.size - 1) / 2], sorted[sorted.size / 2])
  if low.abs() <= high.abs() { low } else { high }
}
