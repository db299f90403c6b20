// Draws the legend, which gives each network's number of islands and says where it breaks.
import markup
import unicode/wrapping
import ./columns
import ./emphasis { Emphasis }
import ./geometry { Point }
import ./islands { islands }
import ./lab { Break, Lab }
import ./style { Figure, Font, counted }
import ./view { View }

const entry_height = 26
const detail_height = 16
const detail_width = 640.0
const swatch_overhang = 14
const column_gap = 24

data Entry { network: Int, island_count: Int, details: List<Detail> }
data Detail { text: Text, is_break: Bool = false, is_red: Bool = false }

fn entry_for(lab: Lab, emphasis: Emphasis, network: Int) -> Entry {
  claim result.island_count == islands(lab, network).size

  // It has a line for each break, and marks no other line as one.
  spec break_lines = result.details.filter(detail => detail.is_break)
  claim break_lines.size == lab.breaks(network).size
  claim every at, place in lab.breaks(network) {
    break_lines[at].text == describe_break(lab, place)
  }

  found = islands(lab, network)
  var details = List<Detail>()
  if found.size > 1 {
    for index, island in found {
      names = island.map(device => lab.devices[device]).join(", ")
      lines = wrapping.at_spaces(
        "island {index + 1}: {names}",
        detail_width,
        line => F64(Font.note.width_of(line)),
      )

      for text in lines { details.push(Detail { text }) }
    }
  }

  if found.is_empty() { details.push(Detail { text: "no port allows it" }) }
  for place in lab.breaks(network) {
    is_red = emphasis.is_red(place.blocked_at, network)
    details.push(Detail { text: describe_break(lab, place), is_break: true, is_red })
  }

  Entry { network, island_count: found.size, details }
}

fn describe_break(lab: Lab, place: Break) -> Text {
  "blocked at {lab.port_name(place.blocked_at)}, but allowed at {lab.port_name(place.allowed_at)}"
}

fn Entry.count_text(self) -> Text { counted(@island_count, "island") }

fn Entry.height(self) -> Int { entry_height + detail_height * max(@details.size - 1, 0) }

// Sets the entries in as many columns as fit in the width `room`, or in one if that's too narrow.
pub fn draw(view: View, emphasis: Emphasis, room: Int) -> Figure {
  entries = view.shown_networks().map(network => entry_for(view.lab(), emphasis, network))
  format = measure(view, entries)
  corners = place(entries, format.width, room)

  var parts = List<Html>(), right = format.width, bottom = 0
  for index, entry in entries {
    corner = corners[index]
    parts.push(draw_entry(view.lab(), entry, format, corner))
    right = max(right, corner.x + format.width)
    bottom = max(bottom, corner.y + entry.height())
  }

  Figure { markup: "{parts}", width: right, height: bottom }
}

// The sizes that all entries share, so that their parts line up. Each x is from an entry's left
// edge.
data Format {
  tag_width: Int,
  swatch_width: Int,
  label_x: Int,
  count_x: Int,
  detail_x: Int,
  width: Int,
}

fn measure(view: View, entries: [Entry]) -> Format {
  labels = entries.map(entry => view.lab().networks[entry.network].label)
  counts = entries.map(entry => entry.count_text())
  details = entries.flat_map(entry => entry.details.map(detail => detail.text))

  tag_width = style.tag_width_in(view)
  swatch_width = tag_width + 2 * swatch_overhang
  label_x = swatch_width + column_gap / 2
  count_x = label_x + Font.name.widest(labels) + column_gap
  detail_x = count_x + Font.name.widest(counts) + column_gap
  width = detail_x + column_gap + Font.note.widest(details)
  Format { tag_width, swatch_width, label_x, count_x, detail_x, width }
}

// Returns the top left corner of each entry.
fn place(entries: [Entry], entry_width: Int, room: Int) -> List<Point> {
  pitch = entry_width + column_gap
  slots = columns.balance(entries.map(entry => entry.height()), max((room + column_gap) / pitch, 1))
  slots.map(slot => Point { x: slot.column * pitch, y: slot.top })
}

fn draw_entry(lab: Lab, entry: Entry, format: Format, corner: Point) -> Html {
  network = lab.networks[entry.network]
  color = style.network_color(entry.network)
  (left, y) = (corner.x, corner.y + entry_height / 2)
  count_class = if entry.island_count > 1 { "name alert" } else { "name" }

  """
    <g class="entry"><path class="rule" d="M{corner}H{left + format.width}"/>
    <path class="strand" stroke="{color}" d="M{left} {y}H{left + format.swatch_width}"/>
    {style.tag(network.id, color, left + format.swatch_width / 2, y, format.tag_width)}
    <text class="name" x="{left + format.label_x}" y="{y + 5}">{network.label}</text>
    <text class="{count_class}" x="{left + format.count_x}" y="{y + 5}">{entry.count_text()}</text>
    {draw_details(entry.details, left + format.detail_x, y)}</g>

    """
}

fn draw_details(details: [Detail], left: Int, first_y: Int) -> List<Html> {
  var parts = List<Html>()
  for index, detail in details {
    y = first_y + index * detail_height
    if detail.is_break { parts.push(style.break_mark(left + 5, y, detail.is_red)) }
    x = if detail.is_break { left + 16 } else { left }
    parts.push("<text class=\"note\" x=\"{x}\" y=\"{y + 4}\">{detail.text}</text>\n")
  }

  parts
}
