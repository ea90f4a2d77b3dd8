// Lists the budgets that training tries when it's asked to choose one.

const smallest = 64

pub spec fn is_candidate(budget: Size, limit: Size) -> Bool {
  budget == limit or (64 <= budget < limit and budget.is_power_of_two())
}

// Returns each power of two from 64 up that's below the limit, and then the limit itself.
pub fn up_to(limit: Size) -> List<Size> {
  claim never panics
  claim terminates
  claim every budget: Size { result.has(budget) == is_candidate(budget, limit) }
  claim result.size >= 1 and result[0] == min(limit, 64) and result.is_sorted()

  var budgets = List<Size>(), power = smallest
  while power < limit {
    invariant power >= 64 and power.is_power_of_two() and budgets.is_sorted()
    invariant every budget: Size {
      budgets.has(budget) == (budget < power and budget < limit and is_candidate(budget, limit))
    }

    invariant (budgets.first() else power) == 64
    decreases limit - power

    budgets.push(power)
    power *= 2
  }

  budgets.push(limit)
  budgets
}
