// Shorthand for the tests, whose times count from the start of 2027.
import ./scans { Scan }
import ./stay { Rules }
import ./timeline { Span, State }

pub const day = 24h
pub const usual_rules = Rules { limit: 14 * day, flicker: 2m }

pub fn at(offset: Duration) -> Moment { Moment.from_seconds(1_798_761_600) + offset }

// A space, and the state that its sensor reads from that time on.
pub type Reading = (Str, Duration, State)

pub const a1_from_day_1: List<Reading> = [("A1", day, :occupied)]
pub const a1_and_a2_from_day_1 = a1_from_day_1 + [("A2", day, State.occupied)]

// A1 reads occupied from day 1, but for one interruption.
pub fn interrupted_once(state: State, start: Duration, length: Duration) -> List<Reading> {
  [("A1", day, :occupied), ("A1", start, state), ("A1", start + length, :occupied)]
}

pub fn flicker_at(name: Str, offset: Duration) -> List<Reading> {
  [(name, offset, :empty), (name, offset + 9s, :occupied)]
}

// Lays states of the given lengths end to end, from `at(0s)`.
pub fn spans_lasting(parts: [(State, Duration)]) -> List<Span> {
  var spans = List<Span>(), start = at(0s)
  for (state, length) in parts {
    spans.push(Span { start, end: start + length, state })
    start += length
  }

  spans
}

pub fn scan_of(sticker: Str, space: Str, offset: Duration) -> Scan {
  Scan { sticker, space, at: at(offset) }
}

pub fn wide_scan(sticker: Str, name: Str, offset: Duration) -> Scan {
  Scan { ..scan_of(sticker, name, offset), is_wide: true }
}

pub fn sealed(scan: Scan, number: Str) -> Scan { Scan { ..scan, seal: Frozen.of(number) } }
pub fn broken(scan: Scan) -> Scan { Scan { ..scan, is_seal_broken: true } }
