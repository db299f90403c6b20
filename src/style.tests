fn in_oklab(network: Int) -> (F64, F64, F64) {
  (colors.parse(network_color(network)) else panic("it's a color")).to_oklab()
}

// How different two networks' colors look.
fn difference(one: Int, other: Int) -> F64 {
  (a, b) = (in_oklab(one), in_oklab(other))
  ((a.0 - b.0).powi(2) + (a.1 - b.1).powi(2) + (a.2 - b.2).powi(2)).sqrt()
}

// This is CSS Color 4's figure for the least difference that people notice.
const just_noticeable = 0.02

expect difference(7, 23) > just_noticeable

test "no two of the first 200 networks look the same, and the first 30 are far apart" {
  for later in 0..200 {
    least = if later < 30 { 4 * just_noticeable } else { just_noticeable }
    for earlier in 0..later { expect difference(earlier, later) > least }
  }
}
