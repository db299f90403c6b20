// Puts the title and the figures together as one SVG file.
import markup
import ./diagram
import ./emphasis { Emphasis }
import ./excerpt { Excerpt }
import ./idle { idle_devices }
import ./lab { Lab }
import ./legend
import ./report { Report }
import ./style { Figure, Font }
import ./view { View }

const margin = 28
const title_height = 36
const line_height = 20

// `trim` only affects the diagram. The report and the legend are always about the whole lab.
pub fn svg(view: View, report: Report, trim: Bool) -> Text {
  proved require view.described.lab.has_sound_cabling()

  lab = view.lab()
  title = if view.described.title.is_empty() {
    "Virtual networks"
  } else {
    view.described.title[..]
  }

  emphasis = Emphasis(view, report)
  drawn = Excerpt(view, if trim { idle_devices(view, report) } else { Set() })
  left_out_count = lab.devices.size - drawn.lab.devices.size
  drawing = diagram.draw(drawn.lab, emphasis.for_excerpt(drawn), style.tag_width_in(view))
  entries = legend.draw(view, emphasis, drawing.width)
  var figures: List<Figure> = [drawing, legend.draw_key(view.has_needs()), entries]
  if left_out_count > 0 { figures.insert(0, draw_left_out_count(left_out_count)) }
  if not view.hidden.is_empty() { figures.insert(0, draw_hidden_count(view.hidden.size)) }
  if view.has_needs() { figures.insert(0, draw_report(lab, report)) }

  var parts = List<Html>(), y = margin + title_height, widest = Font.title.width_of(title)
  for figure in figures {
    parts.push("<g transform=\"translate({margin} {y})\">\n{figure.markup}</g>\n")
    y += figure.height + margin
    widest = max(widest, figure.width)
  }

  width = widest + 2 * margin
  page: Html = """
    <svg xmlns="http://www.w3.org/2000/svg" width="{width}" height="{y}" viewBox="0 0 {width} {y}">
    <title>{title}</title>
    {style.stylesheet}<rect width="{width}" height="{y}" fill="#fff"/>
    <text class="title" x="{margin}" y="{margin + Font.title.size}">{title}</text>
    {parts}</svg>

    """

  page.xml()
}

fn draw_report(lab: Lab, report: Report) -> Figure {
  lines = [report.count_line()] + report.unmet.map(unmet => unmet.line(lab))
  draw_lines(lines, if report.is_all_met() { "name report" } else { "name report alert" })
}

fn draw_hidden_count(count: Int) -> Figure {
  draw_lines(["{count} network{if count == 1 { "" } else { "s" }} hidden"], "name hidden-count")
}

fn draw_left_out_count(count: Int) -> Figure {
  draw_lines(["{count} device{if count == 1 { "" } else { "s" }} left out"], "name left-out-count")
}

fn draw_lines(lines: [Text], class: Str) -> Figure {
  var parts = List<Html>()
  for index, line in lines {
    y = index * line_height + Font.name.size
    parts.push("<text class=\"{class}\" x=\"0\" y=\"{y}\">{line}</text>\n")
  }

  Figure { markup: "{parts}", width: Font.name.widest(lines), height: lines.size * line_height }
}
