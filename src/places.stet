// Gathers the jams at the places that caused them, and ranks those places by delay.
import ./causes { Site }
import ./road { Gap }
import ./study { Study }

// A jam, without its cells. It has no site if its cause wasn't seen.
pub data Episode { site: Site?, start: Int, seconds: Int, delay: Int }

fn Episode.gap(self) -> Gap? { @site?.gap }

pub fn total_delay(jams: [Episode]) -> Int { jams.sum(jam => jam.delay) }

// Its jams are its own and those that it took from wider gaps, in the order of the report.
pub data Place { gap: Gap, jams: List<Episode> }

pub fn Place.delay(self) -> Int {
  claim result == cost(@jams)

  total_delay(@jams)
}

pub fn Place.own_jams(self) -> List<Episode> { @jams.filter(jam => jam.gap() == @gap) }

// The site that the place is named for.
pub fn Place.worst_site(self) -> Site {
  @own_jams().max_by(jam => jam.delay)?.site else panic("a place has a jam of its own")
}

pub data Ranking { places: List<Place>, unseen: List<Episode> }

spec fn occurrences(jam: Episode, jams: [Episode]) -> Int {
  jams.sum(each => if each == jam { 1 } else { 0 })
}

// No jam is lost, repeated or made up, and nor is any delay.
spec fn Ranking.counts_once(self, jams: [Episode]) -> Bool {
  every jam: Episode {
    @places.sum(place => occurrences(jam, place.jams)) + occurrences(jam, @unseen)
      == occurrences(jam, jams)
  }
}

pub spec fn cost(jams: [Episode]) -> Int { jams.sum(jam => jam.delay) }

spec fn Ranking.cost(self) -> Int { @places.sum(place => cost(place.jams)) + cost(@unseen) }

// A jam is at a place within its own gap, unless its cause wasn't seen.
spec fn Ranking.blames_within_gaps(self) -> Bool {
  every place in @places {
    every jam in place.jams {
      jam.site is some(site)
        and site.gap.upstream <= place.gap.upstream
        and place.gap.downstream <= site.gap.downstream
    }
  } and every jam in @unseen { jam.site is none }
}

spec fn Ranking.has_worst_first(self) -> Bool {
  every i in 1..@places.size { cost(@places[i - 1].jams) >= cost(@places[i].jams) }
}

pub fn in_study(study: Study) -> Ranking {
  claim result.counts_once(episodes(study))
  claim result.cost() == study.jams.sum(jam => jam.region.delay)
  claim result.blames_within_gaps() and result.has_worst_first()

  rank(episodes(study))
}

fn episodes(study: Study) -> List<Episode> {
  claim result.size == study.jams.size
  claim every i, jam in study.jams {
    result[i].site == jam.cause.site() and result[i].delay == jam.region.delay
  }

  grid = study.field.grid
  study.jams.map(jam => {
    (start, end) = (grid.time(jam.region.first_column()), grid.time(jam.region.end_column()))
    Episode { site: jam.cause.site(), start, seconds: end - start, delay: jam.region.delay }
  })
}

fn rank(jams: [Episode]) -> Ranking {
  claim result.counts_once(jams)
  claim result.cost() == cost(jams)
  claim result.blames_within_gaps()
  claim result.has_worst_first()

  var places = narrowest_gaps(jams).map(gap => Place { gap, jams: [] })
  var unseen = List<Episode>()
  for jam in jams {
    if jam.gap() is some(gap) {
      home = places.find_where(place => gap.encloses(place.gap))
        else panic("a gap is a place, or has one inside it")
      places[home].jams.push(jam)
    } else {
      unseen.push(jam)
    }
  }

  Ranking { places: places.sorted_by(place => (-place.delay(), place.gap.upstream)), unseen }
}

// The jams' gaps that enclose no other, beginning with the one whose own jams cost most.
fn narrowest_gaps(jams: [Episode]) -> List<Gap> {
  var delays = Map<Gap, Int>()
  for jam in jams {
    if jam.gap() is some(gap) { delays.get_or_insert(gap, 0) += jam.delay }
  }

  gaps = delays.keys()
  gaps
    .filter(gap => gaps.all(other => other == gap or not gap.encloses(other)))
    .sorted_by(gap => (-delays[gap], gap.upstream))
}
