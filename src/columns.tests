fn columns_of(heights: [Int], most_columns: Int) -> List<Int> {
  balance(heights, most_columns).map(slot => slot.column)
}

expect columns_of([], 3).is_empty()
expect columns_of([5, 5, 5], 1) == [0, 0, 0]
expect columns_of([5, 5, 5], 9) == [0, 1, 2]
expect columns_of([5, 5, 5, 5, 5], 2) == [0, 0, 0, 1, 1]
expect columns_of([5, 5, 90, 5, 5], 9) == [0, 0, 1, 2, 2]

type Height = Int where 1 <= it <= 99
type Heights = List<Height> where it.size <= 9

// Tries every place to end the first column.
fn least_height(heights: [Int], columns: Int) -> Int {
  var least = heights.sum()
  if columns == 1 { return least }
  for end in 1..heights.size {
    least = min(least, max(heights[..end].sum(), least_height(heights[end..], columns - 1)))
  }

  least
}

test "items stay in order and whole, in columns that couldn't be shorter" (items: Heights) {
  heights = items.map(height => Int(height))
  most_columns = each(1..5)
  var next = Slot { column: 0, top: 0 }, tallest = 0
  for at, slot in balance(heights, most_columns) {
    expect slot == next or (at > 0 and slot == Slot { column: next.column + 1, top: 0 })
    next = Slot { ..slot, top: slot.top + heights[at] }
    tallest = max(tallest, next.top)
  }

  expect next.column < most_columns and tallest == least_height(heights, most_columns)
}
