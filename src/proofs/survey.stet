// Lemmas that carry what's proved of one bike's evidence back to the servers' records.
part of survey

// ## What's true of the part of the garage that has been walked

spec fn is_right_for_spaces(
  findings: [Finding],
  names: [Text],
  records: Records,
  index: ScanIndex,
  rules: Rules,
) -> Bool {
  are_borne_out(findings, records, rules)
    and (every name in names { covers_space(findings, name, records, rules) })
    and (every name: Text {
      rows_with_space(findings, name) <= names.count(other => other == name)
    })
    and every sticker: Text {
      rows_with_sticker(findings, sticker) <= rows_with_space(findings, index.last_space(sticker))
    }
}

spec fn is_right_for_racks(
  findings: [Finding],
  racks: [List<Text>],
  records: Records,
  index: ScanIndex,
  rules: Rules,
) -> Bool {
  are_borne_out(findings, records, rules)
    and (every name: Text {
      if times_in_racks(racks, name) > 0 { covers_space(findings, name, records, rules) }
    })
    and (every name: Text {
      rows_with_space(findings, name) <= times_in_racks(racks, name)
    })
    and every sticker: Text {
      rows_with_sticker(findings, sticker) <= times_in_racks(racks, index.last_space(sticker))
    }
}

spec fn is_right_for_aisles(
  walk: [AisleFindings],
  aisles: [Aisle],
  records: Records,
  index: ScanIndex,
  rules: Rules,
) -> Bool {
  (every done in walk { are_borne_out(done.findings, records, rules) })
    and (every name: Text {
      if times_named(aisles, name) > 0 { is_covered(walk, name, records, rules) }
    })
    and (every name: Text {
      walk.sum(done => rows_with_space(done.findings, name)) <= times_named(aisles, name)
    })
    and every sticker: Text {
      walk.sum(done => rows_with_sticker(done.findings, sticker))
        <= times_named(aisles, index.last_space(sticker))
    }
}

spec fn are_unscanned(names: [Text], places: [Space]) -> Bool {
  every name: Text {
    names.count(other => other == name)
      <= places.count(place => place.name == name and place.occupant is none)
  }
}

spec fn Records.has_rack(self, names: [Text]) -> Bool {
  any aisle in @aisles {
    any rack in aisle.racks { rack == names }
  }
}

// Whether a space is what the records say of it.
spec fn is_view_of(place: Space, records: Records, index: ScanIndex, rules: Rules) -> Bool {
  place.is_joined_to(index)
    and place.holds_its_last_scan(index)
    and (every since: Moment {
      if space.was_never_emptied_since(place.spans, since, rules) { place.has_stood_since(since) }
    })
    and timeline.is_timeline_of(place.reported, records.changes_in(place.name), records.window)
}

// Whether a rack's spaces, its scans and its window are all what the records say.
spec fn is_rack_of(rack: Rack, records: Records) -> Bool {
  rack.index.is_index_of(records.scans)
    and rack.window == records.window
    and every place in rack.spaces { is_view_of(place, records, rack.index, rack.rules) }
}

spec fn names_of(run: Run, rack: Rack) -> List<Text> {
  if not (0 <= run.first <= run.end <= rack.spaces.size) { return [] }
  rack.spaces[run.first..run.end].map(place => place.name)
}

// Whether a run is at most three of the rack's spaces, which are neighbors in the records too.
spec fn is_run_in(run: Run, rack: Rack, records: Records) -> Bool {
  0 <= run.first < run.end <= rack.spaces.size and records.has_neighbors(names_of(run, rack))
}

spec fn covers_space(findings: [Finding], name: Str, records: Records, rules: Rules) -> Bool {
  every since: Moment {
    if may_have_overstayed(records, name, since, rules) {
      any finding in findings {
        finding is :bike(bike) and accounts_for(bike, name, since, records)
      }
    }
  }
}

// ## The shortest stay

// Calling a false empty period an outage doesn't change how long the sensor was off.
proof fn same_gaps(spans: [Span], reported: [Span], last: Int, flicker: Duration) {
  require space.differs_only_in_empties(spans, reported)
  claim if timeline.ends_gap(reported, last, flicker) { timeline.ends_gap(spans, last, flicker) }
}

proof fn gapless_spans_agree(
  place: Space,
  records: Records,
  index: ScanIndex,
  start: Moment,
  seal: Seal?,
  rules: Rules,
) {
  require is_view_of(place, records, index, rules),
    stay.has_no_gap_since(place.spans, start, seal, rules)
  claim sensor_agrees(records.changes_in(place.name), records.window, start, seal, rules)

  changes = records.changes_in(place.name)
  window = records.window
  prove every i in 0..place.reported.size {
    place.reported[i].end <= start
      or not timeline.ends_gap(place.reported, i, rules.flicker)
      or seals.vouches(seal, max(place.reported[i].start, start), place.reported[i].end)
  } by {
    same_gaps(place.spans, place.reported, i, rules.flicker)
  }

  prove every off: Moment {
    every on: Moment {
      if window.start <= off
          and start < on <= window.end
          and timeline.is_off_between(changes, window, off, on) {
        on - off <= rules.flicker or seals.vouches(seal, on - 1us, on)
      }
    }
  } by {
    if on - off > rules.flicker {
      timeline.long_absence_is_a_gap(place.reported, changes, window, off, on, rules.flicker)
    }
  }
}

proof fn occupied_spans_are_recorded(
  place: Space,
  records: Records,
  index: ScanIndex,
  rules: Rules,
) {
  require is_view_of(place, records, index, rules)
  claim every span in place.spans {
    if span.state == :occupied { span.end <= records.window.recorded_until }
  }
}

// What's said of seals doesn't depend on the order of a bike's scans.
proof fn same_seals(sightings: [Scan], recorded: [Scan], start: Moment, seal: Seal?) {
  require every scan in sightings { recorded.has(scan) }
  require every scan in recorded { sightings.has(scan) }
  claim if seals.has_no_break_after(sightings, start) { seals.has_no_break_after(recorded, start) }
  claim if seal is some(worn) and worn.is_shown_by(sightings) { worn.is_shown_by(recorded) }
}

proof fn evidence_bears_out(
  bike: Bike,
  evidence: Evidence,
  spots: [BlindSpot],
  seal: Seal?,
  place: Space,
  records: Records,
  index: ScanIndex,
  rules: Rules,
) {
  require index.is_index_of(records.scans), is_view_of(place, records, index, rules)
  require records.has_neighbors(bike.spaces), bike.spaces.has(place.name)
  require bike.sticker == evidence.sticker, place.occupant == evidence.sticker
  require evidence.sightings == index.of_bike(evidence.sticker),
    evidence.scans_here == place.scans,
    evidence.spans == place.spans
  require every cover in evidence.covers { bike.spaces.has(cover.space) }
  require every name in bike.spaces {
    doubts.covers_takeovers(spots, index.in_space(name), evidence.sticker)
  }

  require bike.stay.shortest <= 0s or any scan in evidence.sightings {
    stay.proves(evidence, spots, scan, bike.stay.shortest, seal, rules)
  }

  claim is_borne_out(bike, records, rules)

  if bike.stay.shortest > 0s
      and evidence.sightings.first_where(
        scan => stay.proves(evidence, spots, scan, bike.stay.shortest, seal, rules)
      ) is some(first) {
    last = evidence.sightings[evidence.sightings.size - 1]
    prove last.space == place.name and records.scans.has(last) and records.scans.has(first)
    prove scans_agree(records.scans, first, last, bike.spaces)
    prove was_never_taken_over(records.scans, first)
    same_seals(evidence.sightings, records.scans_of(first.sticker), first.at, seal)
    gapless_spans_agree(place, records, index, first.at, seal, rules)
    occupied_spans_are_recorded(place, records, index, rules)
  }
}

// ## The longest stay

// What `may_have_overstayed` comes to, for a space that was built from the records.
spec fn seems_to_have_stood(
  place: Space,
  since: Moment,
  records: Records,
  index: ScanIndex,
  rules: Rules,
) -> Bool {
  records.window.end - since > rules.limit
    and space.was_never_emptied_since(place.spans, since, rules)
    and place.has_stood_since(since)
    and (every scan in records.scans {
      if scan.space == place.name and scan.at >= since { place.occupant == scan.sticker }
    })
    and (every scan in place.scans { scan.at < since or place.occupant == scan.sticker })
    and if place.occupant is some(sticker) {
      (every scan in index.of_bike(sticker) { scan.at < since or scan.space == place.name })
        and every moment: Moment {
          moment <= since or not seals.was_broken_from(index.of_bike(sticker), moment)
        }
    } else {
      place.is_tripped()
    }
}

proof fn overstay_shows(
  place: Space,
  since: Moment,
  records: Records,
  index: ScanIndex,
  rules: Rules,
) {
  require index.is_index_of(records.scans), is_view_of(place, records, index, rules)
  require records.is_well_formed(), may_have_overstayed(records, place.name, since, rules)
  claim seems_to_have_stood(place, since, records, index, rules)

  (window, changes) = (records.window, records.changes_in(place.name))

  prove space.was_never_emptied_since(place.spans, since, rules)
  prove place.has_stood_since(since)
  if records.scans.first_where(scan => scan.space == place.name and scan.at >= since)
      is some(here) {
    prove place.scans.has(here) and index.of_bike(here.sticker).has(here)
    last = place.scans[place.scans.size - 1]
    prove last.at >= since and records.scans.has(last) and last.sticker == here.sticker
    latest = index.of_bike(here.sticker)[index.of_bike(here.sticker).size - 1]
    prove latest.at >= since and records.scans.has(latest) and latest.space == place.name
  } else if place.occupant is none {
    prove every moment: Moment {
      if moment >= since and timeline.reading_at(changes, window, moment) == :occupied {
        place.is_tripped()
      }
    } by {
      timeline.spans_cover(place.reported, changes, window, moment)
      timeline.spans_are_in_order(place.reported, changes, window)
    }
  }
}
