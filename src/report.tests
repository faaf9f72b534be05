import ./helpers { at, day, usual_rules }

fn window(lag: Duration = 0s) -> Window {
  Window { start: at(0s), recorded_until: at(30 * day - lag), end: at(30 * day) }
}

fn bike(
  space: Str,
  sticker: Text?,
  shortest: Duration,
  longest: Duration?,
  doubt: Doubt,
) -> Finding {
  :bike(Bike { spaces: [space], sticker, stay: Stay { shortest, longest, doubt } })
}

test "the list has a table for each aisle, with stays rounded outward" {
  walk: List<AisleFindings> = [
    AisleFindings {
      aisle: "A",
      findings: [
        bike("A1", "NL-1", 15 * day + 119m, 16 * day + 1m, :scanned_late),
        bike("A12", "NL-22", 2 * day, 20 * day, :outage),
      ],
    },
    AisleFindings {
      aisle: "B",
      findings: [bike("B1", none, 0s, none, :unscanned), :sensor("B2", :offline(at(day)))],
    },
  ]
  expect walking_list(walk, window(), usual_rules) == """
    Walking list for 2027-01-31 00:00 UTC, with a limit of 14 days

    Aisle A
      A1   OVERDUE   NL-1   15d 1h to 16d 1h
      A12  doubtful  NL-22  2d 0h to 20d 0h   could have left while the sensor was out

    Aisle B
      B1  doubtful  ?  0d 0h or more  no scan says which bike this is
      B2  sensor                      offline since 2027-01-02 00:00 UTC

    1 overdue, 2 doubtful, 1 suspect sensor

    """
}

test "the list says when the sensor server is behind" {
  expect walking_list([], window(3h), usual_rules).contains("records stop at 2027-01-30 21:00 UTC")
  expect not walking_list([], window(2m), usual_rules).contains("records stop")
}

test "a name from a server can't forge a line" {
  forged = "x\nA2  OVERDUE"
  walk: List<AisleFindings> = [
    AisleFindings { aisle: forged, findings: [bike(forged, forged, 0s, none, :outage)] },
  ]
  expect walking_list(walk, window(), usual_rules).lines().size == 6
}
