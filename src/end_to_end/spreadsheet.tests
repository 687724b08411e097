// What `bottlenecks --format csv` writes.
import csv
import server/scenarios { CommandResult, read_file, run_command }
import ../testing/command { run_on, with_files }
import ../testing/sketched_readings { readings_from }
import ../testing/sketched_roads { faulty_road }
import ../testing/sketched_weeks { from_monday }

const csv_header = "\u{feff}rank,place,upstream,downstream,kind,jams,vehicle_hours"

test "the spreadsheet leaves unwatched days empty, and ends with the causes not seen"
    with scenarios {
  expected = """
    {csv_header},2027-01-04,2027-01-05,2027-01-06,2027-01-07,2027-01-08,2027-01-09
    1,"Jinhe, north",C,D,recurring,2,71.5,28.1,43.4,0.0,,,0.0
    2,K2+550,D,E,one-off,1,1.7,0.0,,1.7,,,0.0
    ,Cause not seen,,,,1,35.9,,,,35.9,,

    """
  command = "bottlenecks r.csv --format csv --interchanges i.csv"
  expect run_on(command, from_monday(sketched_weeks.outages), `"Jinhe, north",2`)
    == CommandResult { stdout: expected }
}

test "a quiet road's spreadsheet has only its header" with scenarios {
  expect run_on("bottlenecks r.csv --format csv", from_monday(sketched_weeks.quiet))
    == CommandResult { stdout: "{csv_header},2027-01-04,2027-01-05\n" }
}

test "a name is written as it is, unless a spreadsheet would run it" with scenarios {
  name = each("望海桥", "G4 (north)", "=1+1")
  readings = from_monday(sketched_weeks.closure)
  sheet = run_on("bottlenecks r.csv --format csv --interchanges i.csv", readings, "{name},1").stdout
  row = sheet.lines()[1]
  rest = "B,C,one-off,1,7.0,7.0,,0.0,0.0,0.0"
  if name == "=1+1" {
    // The writer may quote every cell in such a row.
    expect csv.rows(row, ',') == csv.rows("1,'=1+1,{rest}", ',')
  } else {
    expect row == "1,{name},{rest}"
  }
}

test "the spreadsheet's warnings go to standard error, even if it's saved" with scenarios {
  sheet = "{csv_header},2027-01-08\n"
  stderr = """
    Readings over 10 minutes long can hide delay and show false bottlenecks
    Road blocked or sensors down, so delay may be missing
       B at K1+600 to C at K2+000: 2027-01-08 07:05 to 07:25

    """
  with_files(readings_from(faulty_road), () => {
    expect run_command("bottlenecks r.csv --format csv") == CommandResult { stdout: sheet, stderr }
    expect run_command("bottlenecks r.csv --format csv -o out.csv") == CommandResult { stderr }
    expect read_file("out.csv") == sheet
  })
}

test "long readings get their warning with no blockage beside it" with scenarios {
  readings = readings_from("A,1 ....\nB,1.6 ....", minutes: 15)
  expect run_on("bottlenecks r.csv --format csv", readings) == CommandResult {
    stdout: "{csv_header},2027-01-08\n",
    stderr: "Readings over 10 minutes long can hide delay and show false bottlenecks\n",
  }
}
