// What the map and the calendar share: the style sheet, the shades and the badge for a rank.
import colors { Color }
import markup

pub const style: Html = embed "style.html"

// The shades for speeds, from the slowest. They only get lighter, which keeps their order for a
// color-blind reader or a gray printer.
pub const slow_shades =
  parsed(["#38061f", "#620b2b", "#8c1330", "#b32430", "#d03f2f", "#e55f33", "#f17f3e", "#f79c4f"])

pub const fast_shades =
  parsed(["#fbc472", "#fbd386", "#f9dd9b", "#f5e5b0", "#eee9c2", "#e7edd1", "#e1efdc", "#ddf1e6"])

fn parsed(codes: [Str]) -> List<Color> {
  codes.map(code => colors.parse(code) else panic("that's a color"))
}

pub fn badge(rank: Int, x: F64, y: F64) -> Html {
  "<g class='badge' transform='translate({x} {y})'><circle r='12'/><text y='5'>{rank}</text></g>\n"
}
