import ./grid { Cell }

// A jam between two posts. Its start tells it from the others, and so does its site's column.
fn jam_at(start: Int, upstream: Int, downstream: Int, delay: Int) -> Episode {
  site = Site { cell: Cell { column: start, row: 0 }, gap: Gap { upstream, downstream } }
  Episode { site, start, seconds: 300, delay }
}

fn ranked(jams: [(Int, Int, Int)]) -> List<Place> {
  rank(List.filled_by(jams.size, i => jam_at(i, jams[i].0, jams[i].1, jams[i].2))).places
}

fn totals(places: [Place]) -> List<(Int, Int, Int)> {
  places.map(place => (place.gap.upstream, place.gap.downstream, place.delay()))
}

test "a daily queue outranks a crash that's worse than any one day of it" {
  expect totals(ranked([(1, 2, 50), (4, 5, 30), (4, 5, 30)])) == [(4, 5, 60), (1, 2, 50)]
}

test "wider gaps go by what a place's own jams cost, and not by what it has gathered" {
  expect totals(ranked([(0, 2, 90), (1, 3, 80), (2, 3, 6), (1, 2, 5)])) == [(1, 2, 95), (2, 3, 86)]
}

test "ties go to the place that traffic passes first" {
  expect totals(ranked([(1, 3, 9), (2, 3, 5), (1, 2, 5)])) == [(1, 2, 14), (2, 3, 5)]
  expect totals(ranked([(-2, -1, 5), (-3, -2, 5)])) == [(-3, -2, 5), (-2, -1, 5)]
}

test "gaps that only overlap are two places" {
  expect totals(ranked([(1, 3, 9), (2, 4, 5)])) == [(1, 3, 9), (2, 4, 5)]
}

test "a place is named for its own worst jam, or the first of those that tie" {
  expect ranked([(1, 3, 90), (1, 2, 5), (1, 2, 5), (1, 2, 4)])[0].worst_site().cell.column == 1
}

// With so few posts and delays, gaps often nest and places often tie.
type GapStart = Int where -2 <= it <= 2
type Few = Int where 0 <= it <= 3
data Drawn { upstream: GapStart, skipped: Few, delay: Few, is_seen: Bool }

test "the places are those that a plain search of the gaps finds" (drawn: List<Drawn>) {
  jams = List.filled_by(drawn.size, i => {
    jam = jam_at(i, drawn[i].upstream, drawn[i].upstream + 1 + drawn[i].skipped, drawn[i].delay)
    if drawn[i].is_seen { jam } else { Episode { ..jam, site: none } }
  })

  // These are in the order that traffic passes them.
  var gaps = List<(Int, Int)>()
  for jam in jams {
    if jam.site is some(site) { gaps.push_unique((site.gap.upstream, site.gap.downstream)) }
  }

  gaps.sort()
  narrowest = gaps.filter(gap => gaps.count(other => gap.0 <= other.0 and other.1 <= gap.1) == 1)

  var expected =
    narrowest.map(gap => Place { gap: Gap { upstream: gap.0, downstream: gap.1 }, jams: [] })
  for jam in jams {
    site = jam.site else continue
    var home = -1, most = -1
    for index, (upstream, downstream) in narrowest {
      own = jams.filter(
        each => each.site?.gap.upstream == upstream and each.site?.gap.downstream == downstream
      )
      cost = own.sum(each => each.delay)
      if site.gap.upstream <= upstream and downstream <= site.gap.downstream and cost > most {
        home = index
        most = cost
      }
    }

    expected[home].jams.push(jam)
  }

  expect rank(jams) == Ranking {
    places: expected.sorted_by(place => -place.jams.sum(jam => jam.delay)),
    unseen: jams.filter(jam => jam.site is none),
  }
}
