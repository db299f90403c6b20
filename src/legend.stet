// Draws the legend, which gives each network's number of islands and says where it breaks.
import markup
import unicode/wrapping
import ./columns
import ./emphasis { Emphasis }
import ./islands { islands }
import ./lab { Break, Lab }
import ./style { Figure, Font, counted }
import ./view { View }

const entry_height = 26
const detail_height = 16
const detail_width = 640.0
const swatch_overhang = 14
const column_gap = 24
const sample_width = 32

data Entry { island_count: Int, details: List<Detail> }
data Detail { text: Text, is_break: Bool = false, is_red: Bool = false }

fn entry_for(lab: Lab, emphasis: Emphasis, network: Int) -> Entry {
  claim result.island_count == islands(lab, network).size

  // It has a line for each break, and marks no other line as one.
  spec break_lines = result.details.filter(detail => detail.is_break)
  claim break_lines.size == lab.breaks(network).size
  claim every at, place in lab.breaks(network) {
    break_lines[at].text == describe_break(lab, place)
  }

  found = islands(lab, network)
  var details = List<Detail>()
  if found.size > 1 {
    for index, island in found {
      names = island.map(device => lab.devices[device]).join(", ")
      lines = wrapping.at_spaces(
        "island {index + 1}: {names}",
        detail_width,
        line => F64(Font.note.width_of(line)),
      )

      for text in lines { details.push(Detail { text }) }
    }
  }

  if found.is_empty() { details.push(Detail { text: "no port allows it" }) }
  for place in lab.breaks(network) {
    is_red = emphasis.is_red(place.blocked_at, network)
    details.push(Detail { text: describe_break(lab, place), is_break: true, is_red })
  }

  Entry { island_count: found.size, details }
}

fn describe_break(lab: Lab, place: Break) -> Text {
  "blocked at {lab.port_name(place.blocked_at)}, but allowed at {lab.port_name(place.allowed_at)}"
}

fn Entry.count_text(self) -> Text { counted(@island_count, "island") }

fn Entry.height(self) -> Int { entry_height + detail_height * max(@details.size - 1, 0) }

// Sets the entries in as many columns as fit in the width `room`, or in one if that's too narrow.
pub fn draw(view: View, emphasis: Emphasis, room: Int) -> Figure {
  lab = view.lab()
  shown = view.shown_networks()
  entries = shown.map(network => entry_for(lab, emphasis, network))
  tag_width = style.tag_width_in(view)
  swatch_width = tag_width + 2 * swatch_overhang
  label_x = swatch_width + column_gap / 2
  count_x =
    label_x + Font.name.widest(shown.map(network => lab.networks[network].label)) + column_gap
  detail_x = count_x + Font.name.widest(entries.map(entry => entry.count_text())) + column_gap
  details = entries.flat_map(entry => entry.details.map(detail => detail.text))
  width = detail_x + column_gap + Font.note.widest(details)

  pitch = width + column_gap
  slots = columns.balance(entries.map(entry => entry.height()), max((room + column_gap) / pitch, 1))

  var parts = List<Html>(), right = width, bottom = 0
  for index, entry in entries {
    network = lab.networks[shown[index]]
    color = style.network_color(shown[index])
    (left, top) = (slots[index].column * pitch, slots[index].top)
    y = top + entry_height / 2
    count_class = if entry.island_count > 1 { "name alert" } else { "name" }
    parts.push("""
      <g class="entry"><path class="rule" d="M{left} {top}H{left + width}"/>
      <path class="strand" stroke="{color}" d="M{left} {y}H{left + swatch_width}"/>
      {style.tag(network.id, color, left + swatch_width / 2, y, tag_width)}
      <text class="name" x="{left + label_x}" y="{y + 5}">{network.label}</text>
      <text class="{count_class}" x="{left + count_x}" y="{y + 5}">{entry.count_text()}</text>
      {draw_details(entry.details, left + detail_x, y)}</g>

      """)
    right = left + width
    bottom = max(bottom, top + entry.height())
  }

  Figure { markup: "{parts}", width: right, height: bottom }
}

table Symbol | meaning: Str {
  whole      | "both ports allow it"
  broken     | "blocked at the cross"
  to_fix     | "blocked, and in a fix"
  unneeded   | "blocked, but in no fix"
  fork       | "joined in a device"
  stub       | "port with no cable"
}

fn Symbol.sample(self, x: Int, y: Int) -> Html {
  color = "#566273"
  line: Html = "<path class=\"strand\" stroke=\"{color}\" d=\"M{x} {y}h{sample_width}\"/>"
  match self {
    :whole => line
    :broken | :to_fix | :unneeded => """
      <path class="strand broken" stroke="{color}" d="M{x} {y}h{sample_width - 12}"/>{style.break_mark(x + sample_width - 4, y, self is not :unneeded)}
      """
    :fork => """
      {line}<path class="strand" stroke="{color}" d="M{x + sample_width / 2} {y}v10"/>{style.fork(x + sample_width / 2, y, color)}
      """
    :stub => """
      <path class="strand stub" stroke="{color}" d="M{x + 12} {y}H{x + sample_width - 2}"/><rect class="socket" x="{x}" y="{y - 7}" width="14" height="14" rx="4"/>
      """
  }
}

// Draws one row that says what each kind of line means.
pub fn draw_key(has_needs: Bool) -> Figure {
  symbols: List<Symbol> = if has_needs {
    [:whole, :to_fix, :unneeded, :fork, :stub]
  } else {
    [:whole, :broken, :fork, :stub]
  }

  var parts = List<Html>(), x = 0
  y = detail_height / 2
  for symbol in symbols {
    text_x = x + sample_width + 8
    parts.push(symbol.sample(x, y))
    parts.push("<text class=\"note\" x=\"{text_x}\" y=\"{y + 4}\">{symbol.meaning}</text>\n")
    x = text_x + Font.note.width_of(symbol.meaning) + column_gap
  }

  Figure { markup: "{parts}", width: x - column_gap, height: detail_height }
}

fn draw_details(details: [Detail], left: Int, first_y: Int) -> List<Html> {
  var parts = List<Html>()
  for index, detail in details {
    y = first_y + index * detail_height
    if detail.is_break { parts.push(style.break_mark(left + 5, y, detail.is_red)) }
    x = if detail.is_break { left + 16 } else { left }
    parts.push("<text class=\"note\" x=\"{x}\" y=\"{y + 4}\">{detail.text}</text>\n")
  }

  parts
}
