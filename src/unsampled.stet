// Carries the sampled sizes' own errors to the sizes that weren't sampled. The samples can't show
// that this is right, so it's only assumed.
import ./chart { Chart }
import ./pattern { AssumedError, PatternError, is_across_sizes }
import ./sheet { Measure }

pub spec fn was_sampled(measures: [Measure], size: Int) -> Bool {
  any measure in measures { measure.sample.size == size }
}

// The next size on the way to the base size.
pub spec fn toward_base(chart: Chart, size: Int) -> Int {
  if size < chart.base_size { size + 1 } else { size - 1 }
}

pub spec fn are_of_single_sizes(errors: [PatternError]) -> Bool {
  every error in errors { not is_across_sizes(error) and error is not :base(_) }
}

// The base size was sampled, and each size that was has an error of its own.
pub spec fn is_each_blamed(chart: Chart, measures: [Measure], errors: [PatternError]) -> Bool {
  was_sampled(measures, chart.base_size) and every measure in measures {
    any error in errors { error is :size(own) and own.size == measure.sample.size }
  }
}

// How much too large the errors make this size's pattern, in ticks.
pub spec fn error_in(errors: [PatternError], size: Size) -> Int {
  errors.sum(error => Int(error.at(size)))
}

// Every unsampled size has the same error as the next on its way to the base size.
spec fn follow_toward_base(chart: Chart, measures: [Measure], errors: [PatternError]) -> Bool {
  every size in 0..chart.sizes.size {
    if not was_sampled(measures, size) {
      Size.of(toward_base(chart, size)) is some(next)
        and next < chart.sizes.size
        and error_in(errors, size) == error_in(errors, next)
    }
  }
}

// Single sizes' errors reach the unsampled sizes if each sampled one is blamed, and only then.
pub spec fn are_carried(chart: Chart, measures: [Measure], errors: [PatternError]) -> Bool {
  if are_of_single_sizes(errors) and is_each_blamed(chart, measures, errors) {
    follow_toward_base(chart, measures, errors) and every error in errors {
      if error is :assumed(one) {
        one.size < chart.sizes.size and not was_sampled(measures, one.size)
      }
    }
  } else {
    every error in errors {
      error is not :assumed(_) and if error is :size(own) { was_sampled(measures, own.size) }
    }
  }
}

// If the base size and every other that was sampled has an error of its own, and there's none
// across sizes, each unsampled size is taken to be off like the first on its way to the base size.
internal fn with_assumed_errors(
  chart: Chart,
  measures: [Measure],
  errors: [PatternError],
) -> List<PatternError> {
  proved require every error in errors {
    is_across_sizes(error) or (error is :size(own) and was_sampled(measures, own.size))
  }

  claim are_carried(chart, measures, result)
  claim if errors.size <= 1
      and (chart.sizes.size == 1
        or any measure in measures { measure.sample.size != chart.base_size }) {
    result == errors
  }

  sampled = Set.of(measures.map(measure => measure.sample.size))
  are_own = errors.all(error => error is :size(_))
  are_blamed = sampled.all(size => errors.any(error => error is :size(own) and own.size == size))
  if not (are_own and are_blamed and sampled.has(chart.base_size)) { return copy errors }

  var assumed = List<PatternError>()
  for size in 0..chart.sizes.size {
    invariant every error in assumed {
      error is :assumed(one) and one.size < size and not sampled.has(one.size)
    }

    invariant every done in 0..chart.sizes.size {
      error_in(assumed, done)
        == if done < size and not sampled.has(done) {
          error_in(errors, first_toward_base(sampled, done, chart.base_size))
        } else {
          0
        }
    }

    if sampled.has(size) { continue }
    like = first_toward_base(sampled, size, chart.base_size)
    assumed.push(:assumed(AssumedError { size, like, amount: errors.sum(error => error.at(like)) }))
  }

  errors + assumed
}

fn first_toward_base(sampled: Set<Size>, from: Size, base_size: Size) -> Size {
  claim result == base_size or sampled.has(result)
  claim from <= result <= base_size or base_size <= result <= from
  claim every size in sampled { not (from <= size < result or result < size <= from) }

  var first = base_size
  for size in sampled {
    if from <= size < first or first < size <= from { first = size }
  }

  first
}
