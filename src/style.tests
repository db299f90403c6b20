fn in_oklab(network: Int) -> (F64, F64, F64) {
  (colors.parse(network_color(network)) else panic("it's a color")).to_oklab()
}

// How different two networks' colors look.
fn difference(one: Int, other: Int) -> F64 {
  (a, b) = (in_oklab(one), in_oklab(other))
  ((a.0 - b.0).powi(2) + (a.1 - b.1).powi(2) + (a.2 - b.2).powi(2)).sqrt()
}

// This is CSS Color 4's figure for the least difference that people notice.
const just_noticeable = 0.02

expect difference(7, 23) > just_noticeable

test "no two of the first 200 networks look the same, and the first 30 are far apart" {
  for later in 0..200 {
    least = if later < 30 { 4 * just_noticeable } else { just_noticeable }
    for earlier in 0..later { expect difference(earlier, later) > least }
  }
}

test "no VLAN's color is red" {
  for network in 0..4094 {
    rgb = network_color(network)[1..].parse_digits(16) else panic("a color is written in hex")
    (red, green, blue) = (rgb >> 16, (rgb >> 8) & 0xff, rgb & 0xff)

    // A color is red if its hue is within 15 degrees of pure red's.
    expect 4 * (green - blue).abs() >= red - min(green, blue)
  }
}

expect Font.name.width_of("交换机") == Font.name.width_of("switch")
expect Font.name.width_of("\u{1b}[1msw") == Font.name.width_of("switch")

expect [0, 1, 4000].map(count => counted(count, "island"))
  == ["0 islands", "1 island", "4000 islands"]
