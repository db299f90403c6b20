// Puts the title and the figures together as one SVG file.
import markup
import ./diagram
import ./lab { Lab }
import ./legend
import ./style { Font }

const margin = 28
const title_height = 36

pub fn svg(lab: Lab) -> Text {
  proved require lab.has_sound_cabling()

  title = if lab.title.is_empty() { "Virtual networks" } else { lab.title[..] }
  figures = [diagram.draw(lab), legend.draw_key(), legend.draw(lab)]

  var parts = List<Html>(), y = margin + title_height, widest = Font.title.width_of(title)
  for figure in figures {
    parts.push("<g transform=\"translate({margin} {y})\">\n{figure.markup}</g>\n")
    y += figure.height + margin
    widest = max(widest, figure.width)
  }

  width = widest + 2 * margin
  page: Html = """
    <svg xmlns="http://www.w3.org/2000/svg" width="{width}" height="{y}" viewBox="0 0 {width} {y}">
    <title>{title}</title>
    {style.stylesheet}<rect width="{width}" height="{y}" fill="#fff"/>
    <text class="title" x="{margin}" y="{margin + Font.title.size}">{title}</text>
    {parts}</svg>

    """

  page.xml()
}
