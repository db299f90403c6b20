// Sets a list of items in columns, to be read down and then across.

// Where an item goes. `top` is measured from the top of its column.
pub data Slot { column: Int, top: Int }

// Keeps each item whole, and makes the tallest column as short as it can be.
pub fn balance(heights: [Int], most_columns: Int) -> List<Slot> {
  require most_columns >= 1

  var low = heights.max() else 0, high = heights.sum()
  while low < high {
    middle = low + (high - low) / 2
    if fill(heights, middle).all(slot => slot.column < most_columns) {
      high = middle
    } else {
      low = middle + 1
    }
  }

  fill(heights, high)
}

// Starts a new column whenever the next item would pass the limit.
fn fill(heights: [Int], limit: Int) -> List<Slot> {
  var slots = List<Slot>(), next = Slot { column: 0, top: 0 }
  for height in heights {
    if next.top + height > limit { next = Slot { column: next.column + 1, top: 0 } }
    slots.push(next)
    next.top += height
  }

  slots
}
