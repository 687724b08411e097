// Road that's reported and drawn as blocked.
import server/scenarios { CommandResult }
import ../testing/command { run_on }
import ../testing/sketched_readings { readings_from }
import ../testing/svg_reader

const closed_road = """
  A,1   ....................
  B,1.6 ........00000000....
  C,2.2 .....0000000000.....
  D,2.9 ......00000000......
  E,3.5 ....................
  """

test "a busy road that's closed for 10 minutes is reported" with scenarios {
  readings = readings_from(closed_road)
  expected = """
    Traffic jams in spacetime
    K1+000 to K3+600, 2027-01-08 07:00 to 07:20
    5 sensors, with 4% of the map too far from a working one
    No jams were seen

    Road blocked or sensors down, so delay may be missing
       B at K1+600 to D at K2+900: 2027-01-08 07:06 to 07:15

    """
  expect run_on("report r.csv", readings) == CommandResult { stdout: expected }
}

test "a busy road that's closed for 10 minutes isn't drawn as free" with scenarios {
  picture = run_on("draw r.csv", readings_from(closed_road)).stdout
  (map, legend) = picture.cut_text("id='legend'")
  expect map.contains(">1 blockage, so delay may be missing<")

  // These are B to C from 07:08 to 07:15, and C to D from 07:06 to 07:14.
  expect svg_reader.between(map, "class='blocked' d='", "'")
    == "M616 673.23L980 673.23L980 502.46L616 502.46z"
      + "M512 502.46L928 502.46L928 303.23L512 303.23z"
  expect legend is some(keys)
    and keys.contains("class='blocked'")
    and keys.contains(">Road blocked or sensors down<")

  // The cars of 07:06 to 07:14 meet it.
  expect map.count("dy='-5'>≈") == 5
}

test "a blockage needs neighbors that stop together for 3 minutes, after 150 vehicles"
    with scenarios {
  sketch = """
    A,1   ...000........
    B,1.5 ......0000....
    C,2   .......00.....
    D,2.5 ...000000.....
    E,3   ???000000.....
    F,3.5 ???000........
    G,4   .....0000.....
    """

  // Before they stop, E counts 149 vehicles and F counts 150.
  readings = readings_from(sketch, vehicles: 60) + """
    E,3,2027-01-08 07:00,80,50
    E,3,2027-01-08 07:01,81,49
    E,3,2027-01-08 07:02,82,50
    F,3.5,2027-01-08 07:00,80,50
    F,3.5,2027-01-08 07:01,81,49
    F,3.5,2027-01-08 07:02,82,51
    """
  expected = """
    Traffic jams in spacetime
    K1+000 to K4+100, 2027-01-08 07:00 to 07:14
    7 sensors, with 0% of the map too far from a working one
    No jams were seen

    Road blocked or sensors down, so delay may be missing
       F at K3+500 to G at K4+000: 2027-01-08 07:05 to 07:06

    """
  expect run_on("report r.csv", readings) == CommandResult { stdout: expected }
}

test "blockages are cut to the period, and reach past a sensor that isn't in use" with scenarios {
  options = "--direction decreasing --from 2027-01-08T07:10 --to 2027-01-08T07:35"
  readings = readings_from("""
    A,5   .....00000000000000000000...............
    X,4.7 .
    B,4.4 ......000000000000000000................
    C,3.8 ..............................00000000..
    D,3.2 ...............................00000000.
    """)
  expected = """
    Traffic jams in spacetime
    K5+000 to K3+100, 2027-01-08 07:10 to 07:35
    5 sensors, with 8% of the map too far from a working one
    No jams were seen

    Road blocked or sensors down, so delay may be missing
       A at K5+000 to B at K4+400: 2027-01-08 07:10 to 07:24
       C at K3+800 to D at K3+200: 2027-01-08 07:31 to 07:35

    Rejected readings
       A at K5+000: counted nothing 2027-01-08 07:05 to 07:25
       X at K4+700: too few readings
       B at K4+400: counted nothing 2027-01-08 07:06 to 07:24

    """
  expect run_on("report r.csv {options}", readings) == CommandResult { stdout: expected }
}

test "blockages that start together are listed as traffic passes them" with scenarios {
  readings = readings_from("""
    A,1 .....0000...
    B,2 .....0000...
    C,3 ............
    D,4 .....0000...
    E,5 .....0000...
    """)
  (direction, first, second) = each(
    ("increasing", "A at K1+000 to B at K2+000", "D at K4+000 to E at K5+000"),
    ("decreasing", "E at K5+000 to D at K4+000", "B at K2+000 to A at K1+000"),
  )

  period = "2027-01-08 07:05 to 07:09"
  expect run_on("report r.csv --direction {direction}", readings).stdout
    .ends_with("missing\n   {first}: {period}\n   {second}: {period}\n")
}
