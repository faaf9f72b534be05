// The attendants' sticker scans, and ways to look them up.

pub data Scan {
  sticker: Text,
  space: Text,
  at: Moment,
  is_wide: Bool = false,         // the attendant marked the bike as wide
  is_seal_broken: Bool = false,  // the attendant found that a seal was snapped or gone

  // The number of a seal that the attendant put on, or found intact. A bare Text would make each of
  // a million scans much larger, even those with no seal.
  seal: Frozen<Text>? = none,
}

// Each list is oldest first. Scans at the same moment keep the order that they came in.
pub type ScanIndex { by_sticker: Map<Text, List<Scan>>, by_space: Map<Text, List<Scan>> }

pub fn ScanIndex.new(scans: [Scan]) -> ScanIndex {
  claim result.is_index_of(scans)

  sorted = scans.sorted_by(scan => scan.at)
  prove is_oldest_first(sorted)
  prove every scan in scans { sorted.has(scan) }
  prove every scan in sorted { scans.has(scan) }
  index = ScanIndex {
    by_sticker: sorted.group_by(scan => scan.sticker),
    by_space: sorted.group_by(scan => scan.space),
  }

  prove every sticker: Text {
    index.of_bike(sticker) == sorted.filter(scan => scan.sticker == sticker)
  }

  prove every name: Text {
    index.in_space(name) == sorted.filter(scan => scan.space == name)
  }

  prove every sticker: Text { is_oldest_first(index.of_bike(sticker)) }
  prove every name: Text { is_oldest_first(index.in_space(name)) }
  prove every scan in sorted { index.of_bike(scan.sticker).has(scan) }
  prove every scan in sorted { index.in_space(scan.space).has(scan) }
  index
}

pub fn ScanIndex.of_bike(self, sticker: Str) -> [Scan] {
  from self

  @by_sticker.get(sticker) else []
}

pub fn ScanIndex.in_space(self, name: Str) -> [Scan] {
  from self

  @by_space.get(name) else []
}

// Returns the scans from `start` to `end`, both included, of a list that's oldest first.
pub fn during(scans: [Scan], start: Moment, end: Moment) -> [Scan] {
  rest = scans[scans.partition_point(scan => scan.at < start)..]
  rest[..rest.partition_point(scan => scan.at <= end)]
}

// ## Terms for the claims

// Whether each scan can be looked up by its sticker and by its space, and nothing else can.
pub spec fn ScanIndex.is_index_of(self, scans: [Scan]) -> Bool {
  (every scan in scans {
    @of_bike(scan.sticker).has(scan) and @in_space(scan.space).has(scan)
  })
    and (every sticker: Text {
      is_oldest_first(@of_bike(sticker))
        and every scan in @of_bike(sticker) { scans.has(scan) and scan.sticker == sticker }
    })
    and every name: Text {
      is_oldest_first(@in_space(name))
        and every scan in @in_space(name) { scans.has(scan) and scan.space == name }
    }
}

pub spec fn is_oldest_first(scans: [Scan]) -> Bool {
  every j in 0..scans.size {
    every i in 0..j { scans[i].at <= scans[j].at }
  }
}

// Where a bike was last scanned. It's blank for one that never was.
pub spec fn ScanIndex.last_space(self, sticker: Str) -> Text {
  @of_bike(sticker).last()?.space else ""
}
