// The attendants' sticker scans, and ways to look them up.

pub data Scan {
  sticker: Text,
  space: Text,
  at: Moment,
  is_wide: Bool = false,  // the attendant marked the bike as wide
}

// Each list is oldest first. Scans at the same moment keep the order that they came in.
pub type ScanIndex {
  by_sticker: Map<Text, List<Scan>>,
  by_space: Map<Text, List<Scan>>,
  marked_wide: Set<Text>,  // stickers
}

pub fn ScanIndex.new(scans: [Scan]) -> ScanIndex {
  sorted = scans.sorted_by(scan => scan.at)
  ScanIndex {
    by_sticker: sorted.group_by(scan => scan.sticker),
    by_space: sorted.group_by(scan => scan.space),
    marked_wide: Set.of(scans.filter(scan => scan.is_wide).map(scan => scan.sticker)),
  }
}

pub fn ScanIndex.of_bike(self, sticker: Str) -> [Scan] {
  from self

  @by_sticker.get(sticker) else []
}

pub fn ScanIndex.in_space(self, name: Str) -> [Scan] {
  from self

  @by_space.get(name) else []
}

// Whether any scan of the bike, anywhere, marked it as wide.
pub fn ScanIndex.was_marked_wide(self, sticker: Str) -> Bool { @marked_wide.has(sticker) }

// Returns the scans from `start` to `end`, both included, of a list that's oldest first.
pub fn during(scans: [Scan], start: Moment, end: Moment) -> [Scan] {
  rest = scans[scans.partition_point(scan => scan.at < start)..]
  rest[..rest.partition_point(scan => scan.at <= end)]
}
