// Roads that were watched for a while on each of several days, from Monday 2027-01-04.
import ./sketched_readings { readings_from }

// The readings of a sketch that has these roads' dates and traffic.
pub fn from_monday(sketch: Str, minutes: Int = 5, start: Str = "07:00") -> Text {
  readings_from(
    sketch,
    "2027-01-04 {start}",
    minutes,
    free_kmh: 85,
    vehicles: 60,
    queued_vehicles: 50,
  )
}

pub const queue_and_crash = """
  A,0   .......... .......... ..@@@@@@.. .......... ..........
  B,0.8 .......... .......... ..@@@@@@.. .......... ..........
  C,1.6 ..####.... .#####.... .......... .....%%%%. ...#####..
  D,2.4 ..####.... .#####.... .......... ##...%%%%. ...#####..
  E,3.2 .......... .......... .......... .......... ..........
  """

pub const outages = """
  A,0   ........ ........ ........ ........ ???????? ........
  B,0.8 ..####.. ..#####. ........ ..####.. ???????? ........
  C,1.6 ..####.. ..#####. ........ ..####.. ???????? ........
  D,2.4 ........ ???????? ...~~... ???????? ???????? ........
  E,3.2 ........ ........ ........ ???????? ???????? ........
  F,4   ........ ........ ........ ........ ???????? ........
  """

pub const twins = """
  A,3.2 ....... ....... ....... ....... .......
  B,2.4 ....... ..###.. ....... ..###.. .......
  C,1.6 ....... ....... ....... ....... .......
  D,0.8 ..###.. ....... ..###.. ....... .......
  E,0   ....... ....... ....... ....... ???????
  """

pub const wave_and_midnight = """
  A,0   .............!!!!.........................
  B,0.8 ..........!!!!............................
  C,1.6 .......!!!!.............##############....
  D,2.4 ...!!!!.................##############....
  E,3.2 ..........................................
  """

pub const closure = """
  A,0   .......... .......... .......... .......... ..........
  B,0.8 .####..... .......00. .......... .......... ..........
  C,1.6 .......... .......00. .......... .......... ..........
  """

pub const quiet = """
  A,0   ... ...
  B,0.8 ... ...
  """
