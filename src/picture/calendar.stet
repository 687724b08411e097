// Draws the worst places as a calendar, with a row for each place and a column for each date.
import markup
import time
import unicode
import ../clock
import ../days { Day, History }
import ../naming
import ../places { Place, Ranking }
import ../study { Study }
import ../wording/amounts
import ../wording/sensor_labels
import ../wording/summary
import ../wording/warnings
import ./theme

const listed_places = 10

const margin = 40.0
const left = 500.0  // The places' labels end here, and the days begin.
const top = 176.0
const row_height = 56.0
const day_height = 46.0
const min_page_width = 1200.0

// The dates share this width, unless they're so few that they don't need it or are over a year.
const usual_width = 1281.0
const max_day_width = 80.0
const min_day_width = usual_width / 366.0

// The map's shades for a jam, from the lightest. Even that is far darker than a clear day, which
// has the shade of free traffic.
const shades = theme.slow_shades.reversed().map(shade => "{shade}")
const clear_fill = "{theme.fast_shades[theme.fast_shades.size - 1]}"
const unwatched_fill = "url(#unwatched)"
const weekend_fill = "#b9c9e6"

// `most` is the delay of the worst day that's shown, which ends the scale of shades.
data Layout { dates: List<Int>, day_width: F64, most: Int }

fn Layout.new(dates: [Int], most: Int) -> Layout {
  day_width = (usual_width / F64(dates.size)).clamp(min_day_width, max_day_width)
  Layout { dates, day_width, most }
}

fn Layout.x(self, column: Int) -> F64 { (left + F64(column) * @day_width).round_to(2) }

// Narrow days touch, since gaps between them would look like stripes.
fn Layout.box(self, column: Int, y: F64, height: F64, fill: Str, hint: Str) -> Html {
  gap = if @day_width >= 10.0 { 1.0 } else { 0.0 }
  width = (@day_width - 2.0 * gap).round_to(2)
  "<rect x='{@x(column) + gap}' y='{y}' width='{width}' height='{height}' fill='{fill}'><title>{clock.date(@dates[column])}: {hint}</title></rect>\n"
}

fn Layout.middle(self, column: Int) -> F64 { (@x(column) + @day_width / 2.0).round_to(2) }

pub fn svg(study: Study, title: Str) -> Text {
  ranking = places.in_study(study)
  histories = ranking.places.first_items(listed_places).map(place => days.history(study, place))
  dates = days.dates(study.field.grid)
  layout = Layout(dates, histories.map(history => history.worst_day().1).max() else 0)

  var rows = List<Html>()
  for index, history in histories {
    rows.push("""
      <g class='place' transform='translate(0 {top + row_height * F64(index)})'>
      {labels(study, index + 1, ranking.places[index], history)}
      <g class='days' shape-rendering='crispEdges'>{day_boxes(layout, history)}</g>
      </g>
      """)
  }

  bottom = top + row_height * F64(rows.size)
  (width, height) = (max(layout.x(dates.size) + margin, min_page_width), bottom + 130.0)
  picture: Html = """
    <svg xmlns='http://www.w3.org/2000/svg' viewBox='0 0 {width} {height}'>
    <title>{title}</title>
    {theme.style}
    <pattern id='unwatched' width='7' height='7' patternUnits='userSpaceOnUse' patternTransform='rotate(60)'>
      <rect width='7' height='7' fill='#fff'/><rect width='2.4' height='7' fill='#7c838b'/>
    </pattern>
    <rect width='{width}' height='{height}' fill='#fff'/>
    <g id='heading' transform='translate({margin} 0)'>{heading(study, title)}</g>
    <g id='weekends' shape-rendering='crispEdges'>{weekends(layout, bottom)}</g>
    <g id='dates'>{months(layout)}{day_labels(layout)}</g>
    <g id='places'>{rows}</g>
    <g id='rest' transform='translate({margin} {bottom + 24.0})'>{rest(study, ranking)}</g>
    <g id='legend' transform='translate({margin} {bottom + 72.0})'>{legend(layout.most)}</g>
    </svg>

    """
  picture.xml()
}

fn heading(study: Study, title: Str) -> Html {
  sentences = warnings.in_study(study).map(warning => "{warning.brief(study)}.")
  """
    <text class='title' y='54'>{title}</text>
    <text class='faint' y='76'>{summary.extent(study)}. {summary.coverage(study)}.</text>
    <text class='warning' y='96'>{sentences.join(" ")}</text>
    <text class='heading' y='{top - 36.0}'>Worst bottlenecks, by delay</text>
    <text class='faint' y='{top - 16.0}'>{summary.total(study)}.</text>
    """
}

fn date_at(midnight: Int) -> time.Date { time.date(Moment.from_seconds(midnight)) }

// A band runs behind the column, and shows above it and between its days.
fn weekends(layout: Layout, bottom: F64) -> List<Html> {
  var bands = List<Html>()
  for column, midnight in layout.dates {
    if date_at(midnight).weekday() < 6 { continue }
    bands.push(layout.box(column, top - 10.0, bottom - top + 10.0, weekend_fill, "weekend"))
  }

  bands
}

// The heading gives the period, so a month at either end can do without a label that doesn't fit.
fn months(layout: Layout) -> List<Html> {
  var parts = List<Html>(), column = 0
  for month in layout.dates
      .map(midnight => Text(clock.date(midnight).cut_last('-').0))
      .chunks_by(name => name) {
    x = layout.x(column)
    parts.push("<path class='rule' d='M{x} {top - 62.0}v16'/>")
    if layout.day_width * F64(month.size) >= 66.0 {
      parts.push("<text x='{x + 5.0}' y='{top - 49.0}' font-weight='bold'>{month[0]}</text>\n")
    }

    column += month.size
  }

  parts
}

const weekdays: List<Text> = ["Mon", "Tue", "Wed", "Thu", "Fri", "Sat", "Sun"]

// As the columns narrow, the weekdays go first, and then every number but Monday's.
fn day_labels(layout: Layout) -> List<Html> {
  is_narrow = layout.day_width < 19.0
  var parts = List<Html>()
  for column, midnight in layout.dates {
    (date, x) = (date_at(midnight), layout.middle(column))
    if layout.day_width >= 30.0 {
      parts.push(
        "<text class='faint' x='{x}' y='{top - 31.0}' text-anchor='middle'>{weekdays[date.weekday() - 1]}</text>"
      )
    }

    if is_narrow and date.weekday() > 1 { continue }
    if is_narrow { parts.push("<path class='rule' d='M{x} {top - 11.0}v9'/>") }
    parts.push("<text x='{x}' y='{top - 15.0}' text-anchor='middle'>{date.day}</text>\n")
  }

  parts
}

fn labels(study: Study, rank: Int, place: Place, history: History) -> Html {
  (upstream, downstream) = sensor_labels.at_ends(study, place.gap)
  name = naming.place_name(study, place)
  (start, end) = (margin + 34.0, left - 16.0)
  """
    {theme.badge(rank, margin + 12.0, day_height / 2.0)}
    <text class='name' x='{start}' y='19'><title>{name}</title>{unicode.truncate(name, 24)}</text>
    <text class='name' x='{end}' y='19' text-anchor='end'>{amounts.vehicle_hours(place.delay())}</text>
    <text class='faint' x='{start}' y='38'><title>{upstream} to {downstream}</title>{unicode.truncate(upstream, 17)} to {unicode.truncate(downstream, 17)}</text>
    <text x='{end}' y='38' text-anchor='end'>{history.kind().description}</text>
    """
}

fn day_boxes(layout: Layout, history: History) -> List<Html> {
  var boxes = List<Html>()
  for column, day in history.days {
    (fill, hint): (Text, Text) = match day {
      :jammed(delay) => (shades[shade_of(delay, layout.most)], amounts.vehicle_hours(delay))
      :clear => (clear_fill, "clear")
      :unwatched => (unwatched_fill, "not watched")
    }

    boxes.push(layout.box(column, 0.0, day_height, fill, hint))
  }

  boxes
}

fn shade_of(delay: Int, most: Int) -> Int {
  if delay == 0 { 0 } else { (shades.size * delay).ceil_div(most) - 1 }
}

// The delay that the rows don't show.
fn rest(study: Study, ranking: Ranking) -> List<Html> {
  var lines = List<Text>()
  if ranking.places.size > listed_places {
    others = ranking.places[listed_places..]
    cost = amounts.delay_and_share(study, others.sum(place => place.delay()))
    lines.push("{others.size.with_noun("place", "places")} not shown: {cost}")
  }

  if summary.unseen_causes(study, ranking.unseen) is some(line) { lines.push(line) }
  List.filled_by(lines.size, index => "<text y='{20 * index}'>{lines[index]}</text>\n")
}

fn legend(most: Int) -> List<Html> {
  keys = [
    (clear_fill, "Clear: watched, and no jam began", 20),
    (unwatched_fill, "Not watched: too little data, or blocked", 20),
    (weekend_fill, "Weekend", 10),
  ]

  var parts = List<Html>()
  for index, shade in shades {
    parts.push(
      "<rect x='{32 * index}' width='32' height='20' fill='{shade}' shape-rendering='crispEdges'/>"
    )
  }

  parts.push("""
    <text x='264' y='15'>Jammed, by the day's delay</text>
    <text y='36'>0</text>
    <text x='256' y='36' text-anchor='end'>{amounts.vehicle_hours(most)}</text>
    """)
  for index, (fill, meaning, height) in keys {
    x = 462 + 282 * index
    parts.push(
      "<rect x='{x}' y='{10 - height / 2}' width='24' height='{height}' fill='{fill}'/><text x='{x + 32}' y='15'>{meaning}</text>\n"
    )
  }

  parts
}
