import ./testing/sketched_readings { header }

fn complaint(rows: Str) -> Text {
  _ = parse(header + rows, :increasing) catch e { return e.message }
  "accepted"
}

test "rows in any order become sensors in the order that traffic passes them" {
  text = header + """
    B,K2+500,1970-01-01 00:01,61.26,30
    A, 1.0 ,1970-01-01 00:00,80,20
    B,2.5,1970-01-01 00:00,,31
    A,1,1970-01-01 00:00,80,20
    """
  expect parse(text, :increasing) == [
    Sensor { name: "A", position: 1000, readings: [Reading { time: 0, speed: 800, count: 20 }] },
    Sensor {
      name: "B",
      position: 2500,
      readings: [
        Reading { time: 0, speed: none, count: 31 },
        Reading { time: 60, speed: 613, count: 30 },
      ],
    },
  ]
  expect parse(text, :decreasing).map(sensor => sensor.name) == ["B", "A"]
}

test "a speed means nothing when no vehicle passed" {
  [sensor] = parse(header + "A,1,1970-01-01 00:00,{each(0, 80, 255)},0", :increasing)
    else panic("there's one sensor")
  expect sensor.readings == [Reading { time: 0, speed: none, count: 0 }]
}

test "rows with error codes are counted and left out" {
  numbers = each("255,9", "-1,9", "1e300,9", "80,-1", "80,65535", "80,", ",")
  expect parse(header + "A,1,1970-01-01 00:00,{numbers}", :increasing)
    == [Sensor { name: "A", position: 1000, readings: [], impossible_rows: 1 }]
}

test "mistakes are refused, and say where they are" {
  good = "A,1,2027-01-08 07:00,80,20\n"
  expect complaint("") == "there are no readings"
  expect complaint(",1,2027-01-08 07:00,80,20") == "line 2: the sensor has no name"
  expect complaint("A,x,2027-01-08 07:00,80,20") == "line 2: km should look like 12.35 or K12+350"
  expect complaint("A,1,7am,80,20") == "line 2: time should look like 2027-01-08 07:30"
  expect complaint("A,1,2027-01-08 07:00,fast,20") == "speed: must be a number, on line 2"
  expect complaint(good + "A,2,2027-01-08 07:01,80,20")
    == "line 3: A was at K1+000 on an earlier line"
  expect complaint(good + "A,1,2027-01-08 07:00,70,20")
    == "A has two different readings for 2027-01-08 07:00"
  expect complaint(good + "B,1,2027-01-08 07:00,70,20")
    == "A and B are both at K1+000: give one carriageway, with its lanes combined"
}
