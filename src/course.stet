// The course that a cable takes between its ports. All of its strands follow the same one.
import ./geometry { Point }

pub type Course = across(Span) | hairpin(Turn)

// A cable to the next column runs level, apart from one curve between these two xs.
pub data Span { left: Int, right: Int }

// A cable that stays in its column goes around two corners, whose centers are at (x, upper_y) and
// (x, lower_y). Its strands are concentric there.
pub data Turn { x: Int, upper_y: Int, lower_y: Int }

// Path commands for a line along the course, which has already been moved to `from`. Both points
// have to be at the same place across the width of the cable.
pub fn Course.line(self, from: Point, to: Point) -> Text {
  match self {
    :across(span) => {
      (start, end) = if from.x < to.x { (span.left, span.right) } else { (span.right, span.left) }
      curve = geometry.curve(Point { x: start, y: from.y }, Point { x: end, y: to.y })
      "H{start}{curve}H{to.x}"
    }
    :hairpin(turn) => {
      is_going_down = from.y < to.y
      is_on_right = from.x < turn.x
      (first_y, second_y) = if is_going_down {
        (turn.upper_y, turn.lower_y)
      } else {
        (turn.lower_y, turn.upper_y)
      }

      radius = (first_y - from.y).abs()
      far_x = if is_on_right { turn.x + radius } else { turn.x - radius }
      arc = "A{radius} {radius} 0 0 {Int(is_going_down == is_on_right)}"
      "H{turn.x}{arc} {far_x} {first_y}V{second_y}{arc} {turn.x} {to.y}H{to.x}"
    }
  }
}

test "a line across is the same curve from either end" {
  course = Course.across(Span { left: 10, right: 40 })
  (left, right) = (Point { x: 0, y: 0 }, Point { x: 50, y: 8 })
  expect course.line(left, right) == "H10C20 0 30 8 40 8H50"
  expect course.line(right, left) == "H40C30 8 20 0 10 0H0"
}

test "a hairpin bulges away from its ports" {
  course = Course.hairpin(Turn { x: 50, upper_y: 10, lower_y: 30 })
  expect course.line(Point { x: 0, y: 4 }, Point { x: 0, y: 36 })
    == "H50A6 6 0 0 1 56 10V30A6 6 0 0 1 50 36H0"
  expect course.line(Point { x: 90, y: 36 }, Point { x: 90, y: 4 })
    == "H50A6 6 0 0 1 44 30V10A6 6 0 0 1 50 4H90"
}
