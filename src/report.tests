import ./helpers { at, day, usual_rules }

fn window(lag: Duration = 0s) -> Window {
  Window { start: at(0s), recorded_until: at(30 * day - lag), end: at(30 * day) }
}

fn bike(
  space: Str,
  sticker: Text?,
  shortest: Duration,
  longest: Duration?,
  doubt: Doubt,
) -> Finding {
  :bike(Bike { spaces: [space], sticker, stay: Stay { shortest, longest, doubt } })
}

test "the list has a table for each aisle, with stays rounded outward" {
  walk: List<AisleFindings> = [
    AisleFindings {
      aisle: "A",
      findings: [
        bike("A1", "NL-1", 15 * day + 119m, 16 * day + 1m, :scanned_late),
        bike("A12", "NL-22", 2 * day, 20 * day, :outage),
      ],
    },
    AisleFindings {
      aisle: "B",
      findings: [bike("B1", none, 0s, none, :unscanned), :sensor("B2", :offline(at(day)))],
    },
  ]
  expect walking_list(walk, window(), usual_rules) == """
    Walking list for 2027-01-31 00:00 UTC, with a limit of 14 days

    Aisle A
      A1   OVERDUE   NL-1   15d 1h to 16d 1h
      A12  doubtful  NL-22  2d 0h to 20d 0h   could have left while the sensor was out

    Aisle B
      B1  doubtful  ?  0d 0h or more  no scan says which bike this is
      B2  sensor                      offline since 2027-01-02 00:00 UTC

    1 overdue, 2 doubtful, 1 suspect sensor

    """
}

fn sealed_bike(space: Str, number: Str, shortest: Duration, worn_for: Duration) -> Finding {
  seal = stay.WornSeal { number, worn_for }
  measured = Stay { shortest, longest: 20 * day, doubt: :outage, seal }
  :bike(Bike { spaces: [space], sticker: "x", stay: measured })
}

test "a seal is named if the bike is overdue, or has worn it for longer than the limit" {
  findings = [
    sealed_bike("A1", "S1", 15 * day, day),
    sealed_bike("A2", "S2", day, 14 * day + 1us),
    sealed_bike("A3", "S3", day, 14 * day),
    bike("A4", "y", 15 * day, 20 * day, :outage),
  ]
  expect walking_list([AisleFindings { aisle: "A", findings }], window(), usual_rules) == """
    Walking list for 2027-01-31 00:00 UTC, with a limit of 14 days

    Aisle A
      A1  OVERDUE   x  15d 0h to 20d 0h  tag it if seal S1 is intact
      A2  CHECK     x  1d 0h to 20d 0h   tag it if seal S2 is intact
      A3  doubtful  x  1d 0h to 20d 0h   could have left while the sensor was out
      A4  OVERDUE   y  15d 0h to 20d 0h

    2 overdue, 1 doubtful, 0 suspect sensors, 1 to check

    """
}

test "a seal's number can't forge a line" {
  findings = [sealed_bike("A1", "S1\nA2  OVERDUE", each(day, 15 * day), 15 * day)]
  list = walking_list([AisleFindings { aisle: "A", findings }], window(), usual_rules)
  expect list.lines().size == 6
}

test "the list says when the sensor server is behind" {
  expect walking_list([], window(3h), usual_rules).contains("records stop at 2027-01-30 21:00 UTC")
  expect not walking_list([], window(2m), usual_rules).contains("records stop")
}

test "a name from a server can't forge a line" {
  forged = "x\nA2  OVERDUE"
  walk: List<AisleFindings> = [
    AisleFindings { aisle: forged, findings: [bike(forged, forged, 0s, none, :outage)] },
  ]
  expect walking_list(walk, window(), usual_rules).lines().size == 6
}

type Minutes = Int where 0 <= it <= 50_000
data Entry { shortest: Minutes, slack: Minutes?, is_sensor: Bool }

// Reads "3d" and "4h" back.
fn printed_length(days: Str, hours: Str) -> Duration {
  (some(d), some(h)) =
    (days.trim_suffix("d").to_int(), hours.trim_suffix("h").to_int()) else panic("not a length")
  day * d + 1h * h
}

test "each finding is printed once, in order, with true bounds" (aisles: List<List<Entry>>) {
  var walk = List<AisleFindings>(), all = List<(Text, Entry)>()
  for entries in aisles {
    var findings = List<Finding>()
    for entry in entries {
      name = "S{all.size}"
      longest = entry.slack.map(slack => 1m * (entry.shortest + slack))
      findings.push(
        if entry.is_sensor {
          :sensor(name, :stuck)
        } else {
          bike(name, "NL-{name}", 1m * entry.shortest, longest, :outage)
        }
      )
      all.push((name, entry))
    }

    walk.push(AisleFindings { aisle: "A", findings })
  }

  text = walking_list(walk, window(), usual_rules)
  rows = text.lines().filter(line => line.starts_with("  "))
  expect rows.size == all.size

  var overdue = 0
  for i, (name, entry) in all {
    words = rows[i].words().list()
    expect words[0] == name and (words[1] == "sensor") == entry.is_sensor
    if entry.is_sensor { continue }

    expect words[2] == "NL-{name}" and (words[1] == "OVERDUE") == (entry.shortest > 14 * 24 * 60)
    if words[1] == "OVERDUE" { overdue += 1 }

    expect 0s <= 1m * entry.shortest - printed_length(words[3], words[4]) < 1h
    expect words[5] == if entry.slack is none { "or" } else { "to" }
    if entry.slack is some(slack) {
      expect 0s <= printed_length(words[6], words[7]) - 1m * (entry.shortest + slack) < 1h
    }
  }

  sensors = all.count(((_, entry)) => entry.is_sensor)
  doubtful = all.size - sensors - overdue
  expect text.contains("\n{overdue} overdue, {doubtful} doubtful, {sensors.with_commas()} suspect")
}
