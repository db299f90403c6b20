// The colors and lettering that the diagram and its legend share. Sizes are in pixels.
import colors
import markup
import math { tau }
import unicode
import ./view { View }

pub const stylesheet: Html = embed "stylesheet.html"

// A drawing whose top left corner is at (0, 0).
pub data Figure { markup: Html, width: Int, height: Int }

// These have to match the stylesheet.
pub table Font | size: Int {
  title        | 20
  name         | 14
  note         | 11
  tag          | 9
}

// All lettering is monospaced, and such a font's characters are about 0.6 of its size wide.
pub fn Font.width_of(self, text: Str) -> Int {
  // A control character takes no room in a terminal, but the picture shows a symbol for it.
  controls = text.char_list().count(char => Int(char) is 0..=0x1f | 0x7f..=0x9f)
  ((unicode.display_width(text) + controls) * @size * 61).ceil_div(100)
}

pub fn Font.widest(self, texts: [Text]) -> Int { texts.map(text => @width_of(text)).max() else 0 }

// As in "1 island" or "4000 islands". `Int.with_noun` would put a comma in the number.
pub fn counted(count: Int, noun: Str) -> Text {
  "{count} {noun}{if count == 1 { "" } else { "s" }}"
}

// These are dark enough for white lettering. None is red, which is kept for breaks.
const first_colors: List<Text> = [
  "#1f6fd0", "#e07b00", "#169350", "#8a45c9", "#0099ad", "#d1429a", "#8a5a2b", "#7d9400",
  "#26357f", "#5f6f7d", "#b89500", "#0b5d52", "#7a1f5c", "#4f9fe8", "#222222", "#b07cdc",
  "#4a5210", "#4b2fe0", "#45b552", "#b08878",
]

// Any more than this would be too alike to be worth having, so the colors then start again.
const color_count = 200
const palette: List<Text> = fill_palette()

pub fn network_color(network: Int) -> Text { palette[network % color_count] }

// A color and its place in Oklab, where distance is how different two colors look.
data Shade { hex: Text, lightness: F64, a: F64, b: F64 }

fn Shade.new(hex: Str) -> Shade {
  (lightness, a, b) = (colors.parse(hex) else panic("a color is written in hex")).to_oklab()
  Shade { hex, lightness, a, b }
}

fn Shade.squared_distance(self, other: Shade) -> F64 {
  (lightness, a, b) = (@lightness - other.lightness, @a - other.a, @b - other.b)
  lightness * lightness + a * a + b * b
}

fn Shade.suits_a_network(self) -> Bool {
  is_reddish = -0.05 < @b.atan2(@a) / tau < 0.17
  0.3 <= @lightness <= 0.68 and not is_reddish
}

// Each further color is the one that looks least like any before it.
fn fill_palette() -> List<Text> {
  levels = List.filled_by(16, digit => (digit * 0x11).hex(2))
  var candidates = List<Shade>()
  for red in levels {
    for green in levels {
      for blue in levels {
        shade = Shade("#{red}{green}{blue}")
        if shade.suits_a_network() { candidates.push(shade) }
      }
    }
  }

  var chosen = copy first_colors, gaps = List.filled(candidates.size, F64.infinity())
  for index in 0..color_count {
    if index == chosen.size {
      chosen.push(candidates[gaps.find_max_by(gap => gap) else panic("some colors suit")].hex)
    }

    added = Shade(chosen[index])
    for at, shade in candidates { gaps[at] = min(gaps[at], shade.squared_distance(added)) }
  }

  chosen
}

// All of a lab's tags are as wide as the longest ID that's shown needs. The width is even, so that
// a tag can be centered on a wall.
pub fn tag_width_in(view: View) -> Int {
  largest_id = view.shown_networks().map(network => view.lab().networks[network].id).max() else 0
  Font.tag.width_of("{largest_id}").round_up(2) + 8
}

// Draws a network's ID on its color, centered on (x, y).
pub fn tag(id: Int, color: Str, x: Int, y: Int, width: Int) -> Html {
  """
    <rect x="{x - width / 2}" y="{y - 5}" width="{width}" height="10" rx="3" fill="{color}"/><text class="tag" x="{x}" y="{y + 3}">{id}</text>
    """
}

// Draws the cross that marks a break, centered on (x, y).
pub fn break_mark(x: Int, y: Int, is_red: Bool) -> Html {
  class = if is_red { "cross" } else { "cross gray" }
  "<path class=\"{class}\" d=\"M{x - 4} {y - 4}l8 8m0 -8l-8 8\"/>"
}

// Draws the dot that shows where a strand forks, so that it isn't taken for a crossing.
pub fn fork(x: Int, y: Int, color: Str) -> Html {
  "<circle cx=\"{x}\" cy=\"{y}\" r=\"4.5\" fill=\"{color}\"/>"
}
