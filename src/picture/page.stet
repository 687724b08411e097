// Lays out the whole SVG.
import markup
import unicode
import ../naming
import ../study { Jam, Study }
import ../wording/amounts
import ../wording/jam_details
import ../wording/summary
import ../wording/warnings { Warning }
import ./axes
import ./heat
import ./overlay
import ./plot
import ./theme

const width = 1780
const height = 960

// The ranking is a column of cards beside the map.
const listed_jams = 5
const card_left = plot.right + 112.0
const card_width = 396.0
const card_height = 156.0

pub fn svg(study: Study, title: Str) -> Text {
  page: Html = """
    <svg xmlns='http://www.w3.org/2000/svg' viewBox='0 0 {width} {height}'>
    <title>{title}</title>
    {theme.style}
    <rect width='{width}' height='{height}' fill='#fff'/>
    <text class='title' x='{plot.left}' y='54'>{title}</text>
    <text class='faint' x='{plot.left}' y='76'>{summary.extent(study)}. {summary.coverage(study)}. Traffic drives up the page.</text>
    {heat.draw(study.field, study.settings.thresholds)}
    {axes.draw(study)}
    {overlay.draw(study, listed_jams)}
    <g id='ranking' transform='translate({card_left} 0)'>{ranking(study)}</g>
    <g id='legend' transform='translate({plot.left} {plot.bottom + 58.0})'>{legend(study)}</g>
    </svg>

    """
  page.xml()
}

fn ranking(study: Study) -> Html {
  var cards = List<Html>()
  for index, jam in study.jams.first_items(listed_jams) { cards.push(card(study, index, jam)) }
  others = study.jams.size - cards.size
  rest = if others > 0 { ", including {others} not listed here" } else { "" }
  """
    {warnings.in_study(study).map(warning => warning_text(study, warning))}
    <text class='heading' y='54'>Worst jams, by delay</text>
    <text class='faint' y='76'>{summary.total(study)}{rest}.</text>
    {cards}
    """
}

fn warning_text(study: Study, warning: Warning) -> Html {
  words = warning.brief(study)
  match warning {
    :long_readings =>
      "<text class='warning' x='{card_width}' y='24' text-anchor='end'>{words}</text>\n"
    :blocked_road => "<text class='warning' y='94'>{words}</text>\n"
  }
}

fn card(study: Study, index: Int, jam: Jam) -> Html {
  var lines = List<Html>()
  for number, line in jam_details.describe(study, jam) {
    lines.push("<text y='{48 + 17 * number}'>{unicode.truncate(line, 66)}</text>\n")
  }

  most = study.jams[0].region.delay
  share = if most > 0 { F64(jam.region.delay) / F64(most) } else { 0.0 }
  """
    <g transform='translate(0 {plot.top + card_height * F64(index)})'>
    {theme.badge(index + 1, -20.0, 11.0)}
    <text class='name' y='16'>{unicode.truncate(naming.jam_name(study, jam), 28)}</text>
    <text class='name' x='{card_width}' y='16' text-anchor='end'>{amounts.vehicle_hours(jam.region.delay)}</text>
    <rect y='24' width='{card_width}' height='6' fill='#eceef0'/>
    <rect y='24' width='{(share * card_width).round_to(1)}' height='6' fill='#b32430'/>
    {lines}
    </g>
    """
}

fn legend(study: Study) -> List<Html> {
  keys: List<(Html, Text)> = [
    ("<rect class='outline' x='-11' y='-6' width='22' height='12'/>", "Jam"),
    ("<path class='tail' d='M-11 -5L11 5'/>", "Its tail"),
    (overlay.cause_mark((0.0, 7.0)), "Its cause"),
    ("<g class='worst'><path class='journey' d='M-9 6L9 -6'/></g>", "Its worst crossing"),
    ("<path class='journey' d='M-9 6L9 -6'/>", "Sample journey"),
    ("<path class='journey guessed' d='M-9 6L9 -6'/>", "Speed guessed"),
    ("<circle class='sensor' r='3'/>", "Sensor"),
    ("<circle class='rejected' r='3'/>", "Sensor with faults"),
    (
      "<rect x='-12' y='-7' width='24' height='14' fill='url(#hatch)'/>",
      "No working sensor in {study.settings.reach} m",
    ),
    (
      "<rect class='blocked' x='-12' y='-7' width='24' height='14'/>",
      "Road blocked or sensors down",
    ),
  ]

  var parts: List<Html> = [heat.scale(study.settings.thresholds)]
  for index, (symbol, meaning) in keys {
    (x, y) = (296 + 146 * (index / 2), 7 + 22 * (index % 2))
    parts.push(
      "<g transform='translate({x} {y})'>{symbol}<text x='19' y='4'>{meaning}</text></g>\n"
    )
  }

  parts
}
