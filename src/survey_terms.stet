// The terms in which the survey's claims speak of the servers' records and of the list.
part of survey

pub spec fn Records.is_well_formed(self) -> Bool {
  has_each_space_once(@aisles) and every scan in @scans { @window.start <= scan.at <= @window.end }
}

pub spec fn has_each_space_once(aisles: [Aisle]) -> Bool {
  every name: Text { times_named(aisles, name) <= 1 }
}

pub spec fn times_named(aisles: [Aisle], name: Str) -> Int {
  aisles.sum(aisle => times_in_racks(aisle.racks, name))
}

pub spec fn times_in_racks(racks: [List<Text>], name: Str) -> Int {
  racks.sum(names => names.count(other => other == name))
}

spec fn rows_with_sticker(findings: [Finding], sticker: Str) -> Int {
  findings.count(finding => finding is :bike(bike) and bike.sticker == sticker)
}

// A row that named a space twice would count twice.
spec fn rows_with_space(findings: [Finding], name: Str) -> Int {
  findings.sum(finding => if finding is :bike(bike) {
    bike.spaces.count(other => other == name)
  } else {
    0
  })
}

spec fn Records.changes_in(self, name: Str) -> List<Change> { @changes.get(name) else [] }

// Whether these are at most three spaces that follow each other in a rack.
spec fn Records.has_neighbors(self, names: [Text]) -> Bool {
  opaque
  names.size <= 3 and any aisle in @aisles {
    any rack in aisle.racks {
      any first in 0..rack.size + 1 {
        first + names.size <= rack.size and rack[first..first + names.size] == names
      }
    }
  }
}

spec fn are_borne_out(findings: [Finding], records: Records, rules: Rules) -> Bool {
  every finding in findings {
    if finding is :bike(bike) {
      is_borne_out(bike, records, rules) or is_narrowed(bike, records, rules)
    }
  }
}

// A row for a bike to seal may name just one of the spaces that bear its stay out.
spec fn is_narrowed(bike: Bike, records: Records, rules: Rules) -> Bool {
  bike.stay.verdict(rules.limit) == :within_limit and any whole: Bike {
    is_borne_out(whole, records, rules)
      and whole.sticker == bike.sticker
      and whole.stay == bike.stay
      and every name in bike.spaces { whole.spaces.has(name) }
  }
}

spec fn Records.scans_of(self, sticker: Str) -> List<Scan> {
  @scans.filter(scan => scan.sticker == sticker)
}

// Whether the bike has a scan that's at least as old as its shortest stay, and nothing in the
// records since then suggests a trip from the space where it was last scanned.
spec fn is_borne_out(bike: Bike, records: Records, rules: Rules) -> Bool {
  opaque
  bike.stay.shortest <= 0s
    or (records.has_neighbors(bike.spaces) and any first in records.scans {
      any last in records.scans {
        bike.sticker == first.sticker
          and bike.sticker == last.sticker
          and bike.stay.shortest <= records.window.recorded_until - first.at
          and bike.spaces.has(last.space)
          and scans_agree(records.scans, first, last, bike.spaces)
          and was_never_taken_over(records.scans, first)
          and seals.has_no_break_after(records.scans_of(first.sticker), first.at)
          and any seal: Seal? {
            (if seal is some(worn) { worn.is_shown_by(records.scans_of(first.sticker)) })
              and sensor_agrees(
                records.changes_in(last.space),
                records.window,
                first.at,
                seal,
                rules,
              )
          }
      }
    })
}

// From `first` on, the bike was only scanned in `spaces`, and no other was scanned where `last`
// was.
spec fn scans_agree(all: [Scan], first: Scan, last: Scan, spaces: [Text]) -> Bool {
  every scan in all {
    scan.at < first.at
      or if scan.sticker == first.sticker {
        scan.at <= last.at and spaces.has(scan.space)
      } else {
        scan.space != last.space
      }
  }
}

// From `first` on, wherever the bike was scanned, no other was scanned there afterward.
spec fn was_never_taken_over(all: [Scan], first: Scan) -> Bool {
  every own in all {
    every other in all {
      if own.sticker == first.sticker
          and own.space == other.space
          and first.at <= own.at <= other.at {
        other.sticker == first.sticker
      }
    }
  }
}

// Since `start`, the sensor was never empty or out for longer than a flicker, at one go or in a
// burst, except within the sealed period.
spec fn sensor_agrees(
  changes: [Change],
  window: Window,
  start: Moment,
  seal: Seal?,
  rules: Rules,
) -> Bool {
  opaque
  (every off: Moment {
    every on: Moment {
      if window.start <= off
          and start < on <= window.end
          and timeline.is_off_between(changes, window, off, on) {
        on - off <= rules.flicker or seals.vouches(seal, on - 1us, on)
      }
    }
  })
    and any spans: List<Span> {
      timeline.is_timeline_of(spans, changes, window)
        and stay.has_no_gap_since(spans, start, seal, rules)
    }
}

// Whether the records allow that one bike has stood in a space from `since` until now, and that's
// longer than the limit. Something was noticed there, the space was never empty for longer than a
// flicker, and if a bike was scanned there, it was the only one, was scanned nowhere else, and had
// no seal that a scan contradicts.
spec fn may_have_overstayed(records: Records, name: Str, since: Moment, rules: Rules) -> Bool {
  opaque
  (window, changes) = (records.window, records.changes_in(name))
  window.end - since > rules.limit
    and window.start <= since
    and ((any scan in records.scans { scan.space == name and scan.at >= since })
      or any moment: Moment {
        moment >= since and timeline.reading_at(changes, window, moment) == :occupied
      })
    and (every start: Moment {
      every end: Moment {
        if end > since and timeline.holds_between(changes, window, :empty, start, end) {
          end - start <= rules.flicker
        }
      }
    })
    and (every here in records.scans {
      if here.space == name and here.at >= since {
        every scan in records.scans {
          scan.at < since or (scan.sticker == here.sticker) == (scan.space == name)
        }
      }
    })
    and every intact in records.scans {
      every found in records.scans {
        if intact.space == name and found.space == name and since < intact.at <= found.at {
          not seals.ends_seal(intact, found)
        }
      }
    }
}

// Whether a row sends an attendant to the space. If the bike was scanned, the row also has its
// sticker, and a longest stay that reaches back to `since`.
spec fn accounts_for(bike: Bike, name: Str, since: Moment, records: Records) -> Bool {
  bike.spaces.has(name) and every scan in records.scans {
    if scan.space == name and scan.at >= since {
      bike.sticker == scan.sticker and reaches_back(bike.stay.longest, since, records.window.end)
    }
  }
}

spec fn reaches_back(longest: Duration?, since: Moment, now: Moment) -> Bool {
  if longest is some(length) { length >= now - since } else { true }
}

spec fn is_covered(walk: [AisleFindings], name: Str, records: Records, rules: Rules) -> Bool {
  every since: Moment {
    if may_have_overstayed(records, name, since, rules) {
      any aisle in walk {
        any finding in aisle.findings {
          finding is :bike(bike) and accounts_for(bike, name, since, records)
        }
      }
    }
  }
}
