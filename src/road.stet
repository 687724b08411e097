// Places along one carriageway.

const max_post_km = 10_000  // No expressway is this long.

// Meters that grow in the direction of travel. Where traffic drives toward lower kilometer posts,
// a position is its post negated, so no other module needs to know which way the road runs.
pub type Position = Int where -1000 * max_post_km <= it <= 1000 * max_post_km

// The road between two positions, which are usually those of neighboring sensors.
pub data Gap { upstream: Int, downstream: Int }

pub fn Gap.encloses(self, inner: Gap) -> Bool {
  @upstream <= inner.upstream and inner.downstream <= @downstream
}

// How the kilometer posts change as traffic passes them.
pub table Direction | sign: Int {
  increasing        | 1
  decreasing        | -1
}

// Reads a post as kilometers, "12.35", or as it's written on Chinese roads, "K12+350".
pub fn parse_post(text: Str, direction: Direction) -> Position? {
  km = match text.upper_ascii().strip_prefix("K") {
    some(stake) => try stake_km(stake)
    none => try text.to_float()
  }

  meters = try (km * 1000.0).round().to_int(0, 1000 * max_post_km)
  meters * direction.sign
}

fn stake_km(stake: Str) -> F64? {
  (km, rest) = stake.cut('+')
  meters = try (rest else "0").to_u64()
  if meters >= 1000 { return none }
  F64(try km.to_u64()) + F64(meters) / 1000.0
}

// The last cell of a map can run past K0, where there are no more posts.
pub fn last_posted(start: Int, end: Int) -> Int {
  if start < 0 { min(end, 0) } else { end }
}

pub fn post(position: Int) -> Text {
  "K{position.abs() / 1000}+{(position.abs() % 1000).zero_pad(3)}"
}

expect parse_post(each("12.35", "K12+350", "k12+350"), :increasing) == 12_350
expect parse_post("K7", :decreasing) == -7000
expect parse_post(each("", "K", "-1", "K1+1000", "K1+-5", "1e300", "nan"), :increasing) is none

test "a post reads back as it's written" (position: Position) {
  expect parse_post(post(position), if position < 0 { :decreasing } else { :increasing })
    == position
}
