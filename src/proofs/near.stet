// Compares two studies that differ only in --near. Nothing calls this, but its claim is proved.
import ../interchanges { Interchange }
import ../places
import ../sensors { Sensor, in_road_order, in_time_order }
import ../study { Settings }

pub fn changes_no_jam_or_place(
  raw: [Sensor],
  names: [Interchange],
  settings: Settings,
  near: Int,
) -> ProofOnly<Bool> {
  proved require in_road_order(raw)
  proved require every sensor in raw { in_time_order(sensor.readings) }
  claim if succeeds { result }

  one = study.analyze(raw, names, settings)
  other = study.analyze(raw, names, Settings { ..settings, near })
  (ranking, other_ranking) = (places.in_study(one), places.in_study(other))
  proof_only(
    identical(one.field, other.field)
      and identical(one.jams, other.jams)
      and identical(ranking, other_ranking)
  )
}
