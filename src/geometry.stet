// Shapes that cables and the insides of devices share. Sizes are in pixels, and y grows downward.

pub data Point { x: Int, y: Int }

pub Point is Shown {
  fn text(self) -> Text { "{@x} {@y}" }
}

// Path commands for a curve that starts and ends level. Its x is linear in the curve's parameter,
// and its y eases the same way whatever the rise. So two such curves between the same two xs cross
// only if their ends are in a different order.
pub fn curve(from: Point, to: Point) -> Text {
  third = (to.x - from.x) / 3
  "C{from.x + third} {from.y} {to.x - third} {to.y} {to}"
}

// The width that keeps neighboring strands apart on the steepest part of a curve.
pub fn run_for(rise: Int) -> Int { rise.abs() * 3 / 4 }

// A vertical stretch of a bus or a cable, which needs `width` to itself from `top` to `bottom`.
pub data Upright { top: Int, bottom: Int, width: Int }

// Packs uprights against a wall, and returns each one's distance from it. Where two share some
// height, the earlier one is nearer.
pub fn pack(uprights: [Upright]) -> List<Int> {
  claim result.size == uprights.size
  claim every later in 0..uprights.size {
    every earlier in 0..later {
      uprights[earlier].bottom < uprights[later].top
        or uprights[later].bottom < uprights[earlier].top
        or result[earlier] + uprights[earlier].width <= result[later]
    }
  }

  var distances = List<Int>()
  for index, upright in uprights {
    var distance = 0
    for earlier, other in uprights[..index] {
      if other.top <= upright.bottom and upright.top <= other.bottom {
        distance = max(distance, distances[earlier] + other.width)
      }
    }

    distances.push(distance)
  }

  distances
}

test "uprights share a track only if they're at different heights" {
  uprights = [(0, 10), (20, 30), (5, 25), (26, 40), (50, 60)].map(((top, bottom)) => Upright {
    top,
    bottom,
    width: 7,
  })

  expect pack(uprights) == [0, 0, 7, 7, 0]
}

expect curve(Point { x: 0, y: 5 }, Point { x: 30, y: 9 }) == "C10 5 20 9 30 9"
