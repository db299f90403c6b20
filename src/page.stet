// Puts the title and the figures together as one SVG file.
import markup
import ./diagram
import ./emphasis { Emphasis }
import ./excerpt { Excerpt }
import ./idle { idle_devices }
import ./key
import ./lab { Lab }
import ./legend
import ./report { Report }
import ./style { Figure, Font, counted }
import ./view { View }

const margin = 28
const title_height = 36
const line_height = 20

pub fn svg(view: View, report: Report, trim: Bool) -> Text {
  proved require view.described.lab.has_sound_cabling()

  title = view.described.title
  stack(
    if title.is_empty() { "Virtual networks" } else { title[..] },
    draw_figures(view, report, trim),
  )
}

// Returns the figures from top to bottom. `trim` only affects the diagram: the report and the
// legend speak of every device.
fn draw_figures(view: View, report: Report, trim: Bool) -> List<Figure> {
  proved require view.described.lab.has_sound_cabling()

  var figures = List<Figure>()
  if view.has_needs() { figures.push(draw_report(view.lab(), report)) }
  if not view.hidden.is_empty() {
    figures.push(draw_note("{counted(view.hidden.size, "network")} hidden", "hidden-count"))
  }

  left_out = if trim { idle_devices(view, report) } else { Set<Int>() }
  if not left_out.is_empty() {
    figures.push(draw_note("{counted(left_out.size, "device")} left out", "left-out-count"))
  }

  emphasis = Emphasis(view, report)
  drawn = Excerpt(view, left_out)
  drawing = diagram.draw(drawn.lab, emphasis.for_excerpt(drawn), style.tag_width_in(view))
  room = drawing.width
  figures.push(drawing)
  figures.push(key.draw(view.has_needs()))
  figures.push(legend.draw(view, emphasis, room))
  figures
}

// Sets the figures one below another, under the title.
fn stack(title: Str, take figures: List<Figure>) -> Text {
  var parts = List<Html>(), y = margin + title_height, widest = Font.title.width_of(title)
  for figure in take figures {
    parts.push("<g transform=\"translate({margin} {y})\">\n{figure.markup}</g>\n")
    y += figure.height + margin
    widest = max(widest, figure.width)
  }

  width = widest + 2 * margin
  page: Html = """
    <svg xmlns="http://www.w3.org/2000/svg" width="{width}" height="{y}" viewBox="0 0 {width} {y}">
    <title>{title}</title>
    {style.stylesheet}<rect width="{width}" height="{y}" fill="#fff"/>
    <text class="title" x="{margin}" y="{margin + Font.title.size}">{title}</text>
    {parts}</svg>

    """

  page.xml()
}

fn draw_report(lab: Lab, report: Report) -> Figure {
  lines = [report.count_line()] + report.unmet.map(unmet => unmet.line(lab))
  draw_lines(lines, if report.is_all_met() { "name report" } else { "name report alert" })
}

fn draw_note(text: Str, class: Str) -> Figure { draw_lines([text], "name {class}") }

fn draw_lines(lines: [Text], class: Str) -> Figure {
  var parts = List<Html>()
  for index, line in lines {
    y = index * line_height + Font.name.size
    parts.push("<text class=\"{class}\" x=\"0\" y=\"{y}\">{line}</text>\n")
  }

  Figure { markup: "{parts}", width: Font.name.widest(lines), height: lines.size * line_height }
}
