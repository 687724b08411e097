// Gathers the jams at the places that caused them, and ranks those places by delay.
import ./causes { Site }
import ./road { Position }
import ./study { Study }

// The road between two sensors.
pub data Gap { upstream: Position, downstream: Position }

fn Gap.encloses(self, inner: Gap) -> Bool {
  @upstream <= inner.upstream and inner.downstream <= @downstream
}

// A jam, without its cells. It has no site if its cause wasn't seen.
pub data Episode { site: Site?, start: Int, seconds: Int, delay: Int }

fn Episode.gap(self) -> Gap? {
  site = try @site
  Gap { upstream: site.upstream, downstream: site.downstream }
}

pub fn total_delay(jams: [Episode]) -> Int { jams.sum(jam => jam.delay) }

// Its jams are its own and those that it took from wider gaps, in the order of the report.
pub data Place { gap: Gap, jams: List<Episode> }

pub fn Place.delay(self) -> Int { total_delay(@jams) }

pub fn Place.own_jams(self) -> List<Episode> { @jams.filter(jam => jam.gap() == @gap) }

// The site that the place is named for.
pub fn Place.worst_site(self) -> Site {
  @own_jams().max_by(jam => jam.delay)?.site else panic("a place has a jam of its own")
}

pub data Ranking { places: List<Place>, unseen: List<Episode> }

pub fn in_study(study: Study) -> Ranking {
  grid = study.field.grid
  rank(study.jams.map(jam => {
    (start, end) = (grid.time(jam.region.first_column()), grid.time(jam.region.end_column()))
    Episode { site: jam.cause.site(), start, seconds: end - start, delay: jam.region.delay }
  }))
}

fn rank(jams: [Episode]) -> Ranking {
  var places = narrowest_gaps(jams).map(gap => Place { gap, jams: [] })
  var unseen = List<Episode>()
  for jam in jams {
    if jam.gap() is some(gap) {
      home = places.find_where(place => gap.encloses(place.gap))
        else panic("a gap is a place, or has one inside it")
      places[home].jams.push(jam)
    } else {
      unseen.push(jam)
    }
  }

  Ranking { places: places.sorted_by(place => (-place.delay(), place.gap.upstream)), unseen }
}

// The jams' gaps that enclose no other, beginning with the one whose own jams cost most.
fn narrowest_gaps(jams: [Episode]) -> List<Gap> {
  var delays = Map<Gap, Int>()
  for jam in jams {
    if jam.gap() is some(gap) { delays.get_or_insert(gap, 0) += jam.delay }
  }

  gaps = delays.keys()
  gaps
    .filter(gap => gaps.all(other => other == gap or not gap.encloses(other)))
    .sorted_by(gap => (-delays[gap], gap.upstream))
}
