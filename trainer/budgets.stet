// Lists the budgets that training tries when it's asked to choose one.

const smallest = 64

// Returns each power of two from 64 up that's below the limit, and then the limit itself.
pub fn up_to(limit: Size) -> List<Size> {
  var budgets = List<Size>(), power = smallest
  while power < limit {
    budgets.push(power)
    power *= 2
  }

  budgets.push(limit)
  budgets
}
