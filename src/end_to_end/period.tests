// The period that's mapped, and how --from and --to choose it.
import server/scenarios { CommandResult, run_command, write_file }
import ../testing/command { with_files }
import ../testing/sketched_readings { readings_from }
import ../testing/sketched_roads { quiet_road }

test "a mistyped year is refused, until a period is chosen" with scenarios {
  with_files(readings_from(quiet_road), () => {
    write_file("typo.csv", readings_from(quiet_road) + "B,2,2072-01-08 07:02,80,20")
    expect run_command("report typo.csv") == CommandResult {
      exit_code: 1,
      stderr: "jams: typo.csv: K1+000 to K2+000, 2027-01-08 07:00 to 2072-01-08 07:03, "
        + "is too much for one map: choose a part with --from and --to\n",
    }

    expect run_command("report typo.csv --to 2027-01-08T07:02") == run_command("report r.csv")
  })
}

test "a period has to be well formed, and have readings in it" with scenarios {
  with_files(readings_from(quiet_road), () => {
    expect run_command("report r.csv --from noon").exit_code == 2
    expect run_command("report r.csv --from 2027-01-08T07:02") == CommandResult {
      exit_code: 1,
      stderr: "jams: r.csv: the readings only cover 2027-01-08 07:00 to 07:02\n",
    }
  })
}

test "a period that ends before it starts is a bad option" with scenarios {
  with_files(readings_from(quiet_road), () => {
    outcome = run_command("report r.csv --from 2027-01-08T07:01 --to 2027-01-08T07:00")
    expect outcome.exit_code == 2 and outcome.stderr.contains("--from isn't before --to")
  })
}

test "a period is mapped if it meets the readings, or else refused for its reason" with scenarios {
  times = ["06:58", "06:59", "07:00", "07:01", "07:02", "07:03"]
  (start, end) = (each(0..times.size), each(0..times.size))
  (first, last) = (max(start, 2), min(end, 4))
  with_files(readings_from(quiet_road), () => {
    outcome =
      run_command("report r.csv --from 2027-01-08T{times[start]} --to 2027-01-08T{times[end]}")
    expect outcome.exit_code == if start >= end { 2 } else if first >= last { 1 } else { 0 }
    if first < last {
      expect outcome.stdout.contains("2027-01-08 {times[first]} to {times[last]}")
    }
  })
}

test "what the map's edge cuts short isn't reported as complete" with scenarios {
  // The queue is longest before 07:20, and takes over 10 minutes to cross.
  readings = readings_from("""
    S0,10 ........................................
    S1,11 .....@@@@@@@@@@.........................
    S2,12 .....@@@@@@@@@@@@@@@@@@@@@@@@@@@@@@.....
    S3,13 .....@@@@@@@@@@@@@@@@@@@@@@@@@@@@@@.....
    S4,14 .....@@@@@@@@@@@@@@@@@@@@@@@@@@@@@@.....
    S5,15 ........................................
    """)
  (option, caveat) = each(
    ("--from 2027-01-08T07:20", "may have gone farther"),
    ("--to 2027-01-08T07:13", "Worst crossing: at least"),
  )

  with_files(readings, () => {
    expect not run_command("report r.csv").stdout.contains(caveat)
    expect run_command("report r.csv {option}").stdout.contains(caveat)
  })
}
