// The terms in which the survey's claims speak of the servers' records and of the list.
part of survey

pub spec fn Records.is_well_formed(self) -> Bool {
  has_each_space_once(@aisles) and every scan in @scans { @window.start <= scan.at <= @window.end }
}

pub spec fn has_each_space_once(aisles: [Aisle]) -> Bool {
  every name: Text { times_named(aisles, name) <= 1 }
}

pub spec fn times_named(aisles: [Aisle], name: Str) -> Int {
  aisles.sum(aisle => times_in_racks(aisle.racks, name))
}

pub spec fn times_in_racks(racks: [List<Text>], name: Str) -> Int {
  racks.sum(names => names.count(other => other == name))
}

spec fn rows_with_sticker(findings: [Finding], sticker: Str) -> Int {
  findings.count(finding => finding is :bike(bike) and bike.sticker == sticker)
}

// A row that named a space twice would count twice.
spec fn rows_with_space(findings: [Finding], name: Str) -> Int {
  findings.sum(finding => if finding is :bike(bike) {
    bike.spaces.count(other => other == name)
  } else {
    0
  })
}

spec fn is_among(names: [Text], run: [Space]) -> Bool {
  every name: Text {
    names.count(other => other == name) <= run.count(place => place.name == name)
  }
}

spec fn Records.changes_in(self, name: Str) -> List<Change> { @changes.get(name) else [] }

spec fn Records.has_rack(self, names: [Text]) -> Bool {
  any aisle in @aisles {
    any rack in aisle.racks { rack == names }
  }
}

// Whether these are at most three spaces that follow each other in a rack.
spec fn Records.has_neighbors(self, names: [Text]) -> Bool {
  opaque
  names.size <= 3 and any aisle in @aisles {
    any rack in aisle.racks {
      any first in 0..rack.size + 1 {
        first + names.size <= rack.size and rack[first..first + names.size] == names
      }
    }
  }
}

spec fn are_borne_out(findings: [Finding], records: Records, rules: Rules) -> Bool {
  every finding in findings {
    if finding is :bike(bike) { is_borne_out(bike, records, rules) }
  }
}

// Whether the bike has a scan that's at least as old as its shortest stay, and nothing in the
// records since then suggests a trip from the space where it was last scanned.
spec fn is_borne_out(bike: Bike, records: Records, rules: Rules) -> Bool {
  opaque
  bike.stay.shortest <= 0s
    or (records.has_neighbors(bike.spaces) and any first in records.scans {
      any last in records.scans {
        bike.sticker == first.sticker
          and bike.sticker == last.sticker
          and bike.stay.shortest <= records.window.recorded_until - first.at
          and bike.spaces.has(last.space)
          and scans_agree(records.scans, first, last, bike.spaces)
          and sensor_agrees(records.changes_in(last.space), records.window, first.at, rules)
      }
    })
}

// From `first` on, the bike was only scanned in `spaces`, and no other was scanned where `last`
// was.
spec fn scans_agree(all: [Scan], first: Scan, last: Scan, spaces: [Text]) -> Bool {
  every scan in all {
    scan.at < first.at
      or if scan.sticker == first.sticker {
        scan.at <= last.at and spaces.has(scan.space)
      } else {
        scan.space != last.space
      }
  }
}

// Since `start`, the sensor was never empty or out for longer than a flicker, at one go or in a
// burst.
spec fn sensor_agrees(changes: [Change], window: Window, start: Moment, rules: Rules) -> Bool {
  opaque
  (every off: Moment {
    every on: Moment {
      if window.start <= off
          and start < on <= window.end
          and timeline.is_off_between(changes, window, off, on) {
        on - off <= rules.flicker
      }
    }
  })
    and any spans: List<Span> {
      timeline.is_timeline_of(spans, changes, window)
        and stay.has_no_break_since(spans, start, rules)
    }
}

spec fn is_view_of(place: Space, records: Records, index: ScanIndex) -> Bool {
  place.is_joined_to(index)
    and timeline.is_timeline_of(place.reported, records.changes_in(place.name), records.window)
}
