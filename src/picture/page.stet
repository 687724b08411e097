// Lays out the whole SVG.
import markup
import ../report
import ../study { Study }
import ./axes
import ./heat
import ./plot

const width = 1780
const height = 960
const style: Html = embed "style.html"

pub fn svg(study: Study, title: Str) -> Text {
  page: Html = """
    <svg xmlns='http://www.w3.org/2000/svg' viewBox='0 0 {width} {height}'>
    <title>{title}</title>
    {style}
    <rect width='{width}' height='{height}' fill='#fff'/>
    <text class='title' x='{plot.left}' y='54'>{title}</text>
    <text class='faint' x='{plot.left}' y='82'>{report.extent(study)}. {report.coverage(study)}. Traffic drives up the page.</text>
    {heat.draw(study.field, study.settings.thresholds)}
    {axes.draw(study)}
    <g id='legend' transform='translate({plot.left} {plot.bottom + 58.0})'>{legend(study)}</g>
    </svg>

    """
  page.xml()
}

fn legend(study: Study) -> List<Html> {
  keys: List<(Html, Text)> = [
    ("<circle class='sensor' r='3'/>", "Sensor"),
    ("<circle class='rejected' r='3'/>", "Readings rejected"),
    (
      "<rect x='-12' y='-7' width='24' height='14' fill='url(#hatch)'/>",
      "Over {study.settings.reach} m from a working sensor",
    ),
  ]

  var parts: List<Html> = [heat.scale(study.settings.thresholds)]
  for index, (symbol, meaning) in keys {
    (x, y) = (310 + 140 * (index / 2), 7 + 22 * (index % 2))
    parts.push(
      "<g transform='translate({x} {y})'>{symbol}<text x='19' y='4'>{meaning}</text></g>\n"
    )
  }

  parts
}
