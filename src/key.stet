// Draws the key, which is one row that says what each kind of line means.
import markup
import ./style { Figure, Font }

const row_height = 16
const sample_width = 32
const symbol_gap = 24

table Symbol | meaning: Str {
  whole      | "both ports allow it"
  broken     | "blocked at the cross"
  to_fix     | "blocked, and in a fix"
  unneeded   | "blocked, but in no fix"
  fork       | "joined in a device"
  stub       | "port with no cable"
}

fn Symbol.sample(self, x: Int, y: Int) -> Html {
  color = "#566273"
  line: Html = "<path class=\"strand\" stroke=\"{color}\" d=\"M{x} {y}h{sample_width}\"/>"
  match self {
    :whole => line
    :broken | :to_fix | :unneeded => """
      <path class="strand broken" stroke="{color}" d="M{x} {y}h{sample_width - 12}"/>{style.break_mark(x + sample_width - 4, y, self is not :unneeded)}
      """
    :fork => """
      {line}<path class="strand" stroke="{color}" d="M{x + sample_width / 2} {y}v10"/>{style.fork(x + sample_width / 2, y, color)}
      """
    :stub => """
      <path class="strand stub" stroke="{color}" d="M{x + 12} {y}H{x + sample_width - 2}"/><rect class="socket" x="{x}" y="{y - 7}" width="14" height="14" rx="4"/>
      """
  }
}

pub fn draw(has_needs: Bool) -> Figure {
  symbols: List<Symbol> = if has_needs {
    [:whole, :to_fix, :unneeded, :fork, :stub]
  } else {
    [:whole, :broken, :fork, :stub]
  }

  var parts = List<Html>(), x = 0
  y = row_height / 2
  for symbol in symbols {
    text_x = x + sample_width + 8
    parts.push(symbol.sample(x, y))
    parts.push("<text class=\"note\" x=\"{text_x}\" y=\"{y + 4}\">{symbol.meaning}</text>\n")
    x = text_x + Font.note.width_of(symbol.meaning) + symbol_gap
  }

  Figure { markup: "{parts}", width: x - symbol_gap, height: row_height }
}
