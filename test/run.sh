#!/bin/sh
# Tests the output and exit codes of the built program, $PROGRAM. It runs in an empty folder.
set -eu

# Runs a command, saves what it prints in the files out and err, and checks its exit code.
expect_exit() {
  expected_code=$1
  shift
  code=0
  "$@" > out 2> err || code=$?
  if [ "$code" != "$expected_code" ]; then
    echo "$*: expected exit code $expected_code, but got $code: $(cat err)"
    exit 1
  fi
}

expect_text() {
  grep -qF -- "$2" "$1" || { echo "expected '$2' in $1, but got: $(cat "$1")"; exit 1; }
}

printf 'sensor,km,time,speed,count\nA,1,noon,80,20\n' > bad.csv
expect_exit 1 "$PROGRAM" report bad.csv
expect_text err 'bad.csv: line 2'

expect_exit 2 "$PROGRAM" report missing
expect_text err 'no such file or folder'

expect_exit 0 "$PROGRAM" --help
expect_text out usage

for make in mkdir mkfifo 'ln -s nowhere'; do
  mkdir taken
  $make taken/interchanges.csv
  expect_exit 3 "$PROGRAM" sample taken
  expect_text err 'taken/interchanges.csv'
  [ "$(ls -A taken)" = interchanges.csv ]
  rm -r taken
done

expect_exit 0 "$PROGRAM" sample demo
expect_exit 0 "$PROGRAM" sample demo
expect_exit 0 "$PROGRAM" report demo/readings.csv --interchanges demo/interchanges.csv
expect_text out 'S22 at K19+300: frozen 2027-01-08 06:00 to 08:00'
expect_text out 'S05 at K3+400 to S06 at K4+100: 2027-01-08 10:00 to 11:00'

# This is README.md's extract of the report.
cat > expected <<'END'
1. 望海桥 Wanghai: 2,168 vehicle-hours
   2027-01-08 07:32 to 09:43, up to 11.8 km long
   Bottleneck near K17+450, between S20 and S21
   Tail ran upstream 11.7 km in 96 min, at 7.3 km/h
   Tail reached K5+650 at 09:08
   Tail drew back 0.5 km in 16 min, at 1.9 km/h
   Worst crossing: 9.0 km in 31 min, joining at 08:33
END
sed -n 9,15p out | diff expected -

# Once Wanghai is moved out of its gap, it takes --near to get the same report.
mv out expected
sed 's/Wanghai,.*/Wanghai,17.95/' demo/interchanges.csv > moved.csv
expect_exit 0 "$PROGRAM" report demo/readings.csv --interchanges moved.csv
expect_text out '1. K17+450: 2,168 vehicle-hours'
expect_exit 0 "$PROGRAM" report demo/readings.csv --interchanges moved.csv --near 500
diff expected out

expect_exit 0 "$PROGRAM" draw demo/readings.csv --interchanges demo/interchanges.csv -o map.svg
expect_text map.svg '4 jams cost 2,620 vehicle-hours'

# The places come between the blockages and the rejected readings.
expect_exit 0 "$PROGRAM" bottlenecks demo/readings.csv --interchanges demo/interchanges.csv
cat > expected <<'END'
Road blocked or sensors down, so delay may be missing
1. 望海桥 Wanghai: 2,168 vehicle-hours, 83% of the delay
2. K23+250: 359 vehicle-hours, 14% of the delay
3. 石门桥 Shimen: 92 vehicle-hours, 4% of the delay
Rejected readings
END
sed 1,4d out | grep '^[^ ]' | diff expected -

# This is README.md's extract of the places.
cat > expected <<'END'
1. 望海桥 Wanghai: 2,168 vehicle-hours, 83% of the delay
   1 jam between S20 and S21
   Days jammed: 1 of 1 watched, too few to tell
   Typical jam: from 07:32, for 132 min
   Worst day: 2027-01-08, 2,168 vehicle-hours
END
sed -n 9,13p out | diff expected -
