// What `sample` writes, and the files that it leaves alone.
import server/scenarios { CommandResult, read_file_bytes, run_command, write_file }
import ../sample
import ../testing/command { with_files }
import ../testing/sketched_readings { readings_from }

test "sample leaves the user's own readings alone" with scenarios {
  with_files(() => {
    write_file(
      "data/readings.csv",
      readings_from("S0,0 ....\nS1,1 ....", start: "2027-01-08 06:00"),
    )
    outcome = run_command("sample data")
    expect outcome.exit_code == 3 and outcome.stdout == ""
    expect outcome.stderr.contains("readings.csv")
    expect run_command("report data/readings.csv") == CommandResult {
      stdout: """
        Traffic jams in spacetime
        K0+000 to K1+100, 2027-01-08 06:00 to 06:04
        2 sensors, with 0% of the map too far from a working one
        No jams were seen

        """,
    }
  })
}

type Found = nothing | same | empty | longer | one_byte_off | not_utf8

fn Found.contents(self, own: [u8]) -> List<u8>? {
  match self {
    :nothing => none
    :same => copy own
    :empty => []
    :longer => concat([own, "\n"])
    :one_byte_off => concat([own[..own.size - 1], "0"])
    :not_utf8 => [0xcd, 0xfb]
  }
}

test "sample changes no file, and writes none if one is in its way" with scenarios {
  files: List<(Text, Text, Found)> = [
    ("data/readings.csv", sample.readings_csv(), each(Found.all)),
    ("data/interchanges.csv", sample.interchanges_csv(), each(Found.all)),
  ]
  is_refused = files.any(((_, _, found)) => found is not :nothing | :same)
  with_files(() => {
    for (name, own, found) in files {
      if found.contents(own) is some(contents) { write_file(name, contents) }
    }

    outcome = run_command("sample data")
    expect outcome.exit_code == if is_refused { 3 } else { 0 }
    expect outcome.stdout == ""
    for (name, own, found) in files {
      expect outcome.stderr.contains(name) == (found is not :nothing | :same)
      expect read_file_bytes(name) == (if is_refused { found } else { Found.same }).contents(own)
    }
  })
}

test "two runs of sample in one folder can overlap" with scenarios {
  with_files(() => scenarios.check_concurrent("sample data", "sample data"))
}
