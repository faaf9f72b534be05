// The shortest and longest time that one bike could have stood where it is now.
import ./scans { Scan }
import ./seals { Seal }
import ./timeline { Span }

pub data Rules {
  limit: Duration,
  flicker: Duration,             // the longest interruption in a reading that can't hide a trip
  seal_after: Duration? = none,  // how long a bike may stand before it should be sealed
} where limit >= 0s, flicker >= 0s

// A space that a bike stands in. A scan there from before `since` belongs to an earlier visit.
pub data Cover { space: Text, since: Moment? }

// All that's known about a bike, and about the space where it was last scanned.
pub data Evidence {
  sticker: Str,
  covers: List<Cover>,   // the spaces that it stands in
  sightings: [Scan],     // the scans of this bike, anywhere
  overhangs: Set<Scan>,  // those in another space that it was covering at the time
  scans_here: [Scan],    // the scans in its space, of any bike
  spans: [Span],
}

// Why the shortest stay isn't longer.
pub type Doubt = unscanned | scanned_late | outage | flickering | stuck_sensor | wide_neighbor

// Something that could have hidden a trip, up to the given moment.
pub data BlindSpot { until: Moment, doubt: Doubt }

// A doubt that ends between two scans of a seal can only have hidden a trip before the first. One
// that's still there hasn't ended, even if the seal is scanned at this very moment.
pub fn BlindSpot.under(self, seal: Seal?, now: Moment) -> BlindSpot {
  claim result.doubt == @doubt and result.until <= @until
  claim result.until == @until
    or (@doubt != :stuck_sensor and seals.vouches(seal, result.until, @until))

  if seal is some(worn)
      and @doubt is :outage | :flickering | :wide_neighbor
      and worn.first <= @until <= worn.last
      and @until < now {
    BlindSpot { ..self, until: worn.first }
  } else {
    self
  }
}

pub data Stay {
  shortest: Duration,
  longest: Duration?,  // none if the bike may have come before the records begin
  doubt: Doubt,
  seal: WornSeal? = none,
}

pub data WornSeal { number: Text, worn_for: Duration }

pub type Verdict = overdue | check | doubtful | within_limit

pub fn Stay.verdict(self, limit: Duration) -> Verdict {
  claim (result == :overdue) == (@shortest > limit)
  claim (result == :within_limit)
    == (@shortest <= limit and @longest is some(longest) and longest <= limit)
  claim (result == :check)
    == (result != :overdue
      and result != :within_limit
      and @seal is some(seal)
      and seal.worn_for > limit)

  if @shortest > limit { return :overdue }
  if @longest is some(longest) and longest <= limit { return :within_limit }
  if @seal is some(seal) and seal.worn_for > limit { :check } else { :doubtful }
}

// Whether a bike that's within the limit may have stood long enough to be given a seal.
pub fn Stay.needs_seal(self, rules: Rules) -> Bool {
  (some(longest), some(seal_after)) = (@longest, rules.seal_after) else return false
  @verdict(rules.limit) == :within_limit and @seal is none and longest > seal_after
}

// Only a scan says which bike is in a space, so the shortest stay begins at a scan, and the sensor
// carries it on from there. The longest begins at the last time the bike can't have been there.
// `spots` is the blind spots that the sensor's own readings don't show, under the bike's seal.
pub fn measure(evidence: Evidence, spots: [BlindSpot], rules: Rules, now: Moment) -> Stay {
  // Some scan of the bike is at least that old, and nothing since then suggests a trip.
  claim if result.shortest > 0s {
    any scan in evidence.sightings {
      proves(evidence, spots, scan, result.shortest, worn_seal(evidence, rules), rules)
    }
  }

  // Nor does it reach back past the break of a seal that was put on before that scan.
  claim every intact in evidence.sightings {
    every found in evidence.sightings {
      if seals.is_first_to_end(evidence.sightings, intact, found)
          and was_never_away_from(evidence, intact.at, rules)
          and result.shortest > 0s {
        any span in evidence.spans {
          span.state == :occupied and result.shortest <= span.end - found.at
        }
      }
    }
  }

  // No seal has been worn since before a break, a real empty period or a sighting elsewhere.
  claim if result.seal is some(worn) {
    worn_seal(evidence, rules) is some(seal)
      and worn.number == seal.number
      and worn.worn_for == now - seal.first
  }

  // A bike that never left gets the whole count, however many lone flickers there were.
  claim every scan in evidence.sightings {
    if has_only_flickered_since(evidence, spots, scan.at, rules)
        and seals.is_uncontradicted_after(evidence.sightings, scan.at) {
      every span in evidence.spans {
        if span.state == :occupied { result.shortest >= span.end - scan.at }
      }
    }
  }

  // So it does through bursts of flickers that add up to no more than one.
  claim every scan in evidence.sightings {
    if is_uncontested_since(evidence, spots, scan.at)
        and seals.is_uncontradicted_after(evidence.sightings, scan.at)
        and has_no_gap_since(evidence.spans, scan.at, none, rules) {
      every span in evidence.spans {
        if span.state == :occupied { result.shortest >= span.end - scan.at }
      }
    }
  }

  claim result.longest == measure_longest(evidence, rules, now)

  // The longest stay reaches back to the last sign that the bike wasn't there, and no further.
  claim every moment: Moment {
    if is_absent_at(evidence, moment, rules) {
      result.longest is some(longest) and longest <= now - moment
    }
  }

  claim every intact in evidence.sightings {
    every found in evidence.sightings {
      if intact.at < found.at and seals.ends_seal(intact, found) {
        result.longest is some(longest) and longest <= now - intact.at
      }
    }
  }

  claim if result.longest is some(longest) {
    is_absent_at(evidence, now - longest, rules)
      or seals.was_broken_from(evidence.sightings, now - longest)
  }

  may_have_left_at = last_possible_move(evidence)
  restarts = restarts_in(evidence, rules)
  spec absent_at = restarts.absent_at
  spec arrived_at = earliest_arrival(evidence.spans, rules)

  seal = worn_seal(evidence, rules)
  blind_spot = last_blind_spot(evidence.spans, spots, seal, rules, now)
  first_scan = evidence.sightings
    .filter(
      scan => can_count_from(
        scan.at,
        may_have_left_at,
        later(restarts.seal_break.found_at, blind_spot?.until),
      )
    )
    .min_by(scan => scan.at)
  last_reading = evidence.spans.filter(span => span.state == :occupied).max_by(span => span.end)

  // The first scan has each thing that `proves` asks of it.
  prove if first_scan is some(scan) { is_uncontested_since(evidence, spots, scan.at) }
  prove if first_scan is some(scan) { has_no_gap_since(evidence.spans, scan.at, seal, rules) }
  prove every span in evidence.spans {
    if span.is_real_empty(rules.flicker) and seal is some(worn) { span.end <= worn.first }
  }

  prove if first_scan is some(scan) { is_undisturbed_since(evidence, spots, scan.at, seal, rules) }
  prove if first_scan is some(scan) { can_count_from(scan.at, absent_at, arrived_at) }
  prove if first_scan is some(scan) { seals.has_no_break_after(evidence.sightings, scan.at) }

  // No seal is overlooked that was shown since the bike was last away.
  prove if absent_at is some(moment) { is_absent_at(evidence, moment, rules) }
  prove if last_emptied(evidence.spans, rules) is some(moment) {
    is_absent_at(evidence, moment, rules)
  }

  prove every intact in evidence.sightings {
    if was_never_away_from(evidence, intact.at, rules) {
      can_count_from(intact.at, absent_at, arrived_at)
    }
  }

  shortest = if first_scan is some(scan) and last_reading is some(span) and scan.at < span.end {
    span.end - scan.at
  } else {
    0s
  }

  // A blind spot from before the limit began to matter isn't what keeps the bike from being proved.
  doubt = if blind_spot is some(spot) and now - spot.until <= rules.limit {
    spot.doubt
  } else {
    Doubt.scanned_late
  }

  longest = restarts.longest(evidence.spans, rules, now)
  worn = seal.map(one => WornSeal { number: one.number, worn_for: now - one.first })
  Stay { shortest, longest, doubt, seal: worn }
}

// Measures just the longest stay, which no blind spot cuts.
pub fn measure_longest(evidence: Evidence, rules: Rules, now: Moment) -> Duration? {
  restarts_in(evidence, rules).longest(evidence.spans, rules, now)
}

// What the scans show that cuts both of a bike's stays.
data Restarts { absent_at: Moment?, seal_break: LastSealBreak }

fn restarts_in(evidence: Evidence, rules: Rules) -> Restarts {
  absent_at = last_seen_away(evidence)
  arrived_at = earliest_arrival(evidence.spans, rules)
  Restarts { absent_at, seal_break: last_seal_break(evidence.sightings, absent_at, arrived_at) }
}

fn Restarts.longest(self, spans: [Span], rules: Rules, now: Moment) -> Duration? {
  longest_stay(spans, later(@absent_at, @seal_break.intact_at), rules, now)
}

// By the clocks, a seal may seem to have been put on just before the sensor came on.
fn earliest_arrival(spans: [Span], rules: Rules) -> Moment? {
  last_emptied(spans, rules).map(moment => moment - rules.flicker)
}

// Returns the seal that the bike wears. Whatever restarts both its stays ends the wearing too.
pub fn worn_seal(evidence: Evidence, rules: Rules) -> Seal? {
  claim if result is some(seal) { seal.is_shown_by(evidence.sightings) }
  claim if result is some(seal) {
    every moment: Moment {
      if is_absent_at(evidence, moment, rules) { moment <= seal.first }
    }
  }

  if not evidence.sightings.any(scan => seals.is_check(scan)) { return none }  // Most have none.

  absent_at = last_seen_away(evidence)
  seals.worn(seal_checks_since(evidence.sightings, absent_at, last_emptied(evidence.spans, rules)))
}

// The trip that broke a seal may have been at any time since that was last seen intact.
data LastSealBreak {
  found_at: Moment?,   // the last scan that found a break
  intact_at: Moment?,  // the last scan that showed a seal which was then found broken
}

// Only the scans since the bike was last away count.
fn last_seal_break(sightings: [Scan], absent_at: Moment?, arrived_at: Moment?) -> LastSealBreak {
  claim every found in sightings {
    if found.is_seal_broken and can_count_from(found.at, absent_at, arrived_at) {
      result.found_at is some(moment) and found.at <= moment
    }
  }

  claim every intact in sightings {
    every found in sightings {
      if intact.at < found.at
          and seals.ends_seal(intact, found)
          and can_count_from(intact.at, absent_at, arrived_at) {
        (result.intact_at is some(moment) and intact.at <= moment)
          and if seals.is_first_to_end(sightings, intact, found) {
            result.found_at is some(last) and found.at <= last
          }
      }
    }
  }

  claim every start: Moment {
    if seals.is_uncontradicted_after(sightings, start) { (result.found_at else start) <= start }
  }

  claim if result.intact_at is some(moment) { seals.was_broken_from(sightings, moment) }

  checks = seal_checks_since(sightings, absent_at, arrived_at)
  breaks = seals.breaks(checks)
  prove every one in breaks { sightings.has(one.found) and seals.says_anything(one.found) }
  prove every intact in checks {
    every found in checks {
      if seals.is_first_to_end(sightings, intact, found) {
        any one in breaks { found.at <= one.found.at }
      }
    }
  }

  LastSealBreak {
    found_at: breaks.map(one => one.found.at).max(),
    intact_at: breaks.filter_map(one => one.intact?.at).max(),
  }
}

// Returns the scans that say anything about a seal, since the bike was last seen to be away and
// from its arrival on, oldest first.
fn seal_checks_since(sightings: [Scan], absent_at: Moment?, arrived_at: Moment?) -> List<Scan> {
  claim seals.are_checks(result)
  claim every scan in result {
    sightings.has(scan) and can_count_from(scan.at, absent_at, arrived_at)
  }

  claim every scan in sightings {
    if seals.says_anything(scan) and can_count_from(scan.at, absent_at, arrived_at) {
      result.has(scan)
    }
  }

  sightings
    .filter(scan => seals.is_check(scan) and can_count_from(scan.at, absent_at, arrived_at))
    .sorted_by(scan => scan.at)
}

// Counts from the sensor's last real empty period, or from `absent_at` if that's later.
pub fn longest_stay(spans: [Span], absent_at: Moment?, rules: Rules, now: Moment) -> Duration? {
  claim if absent_at is some(moment) { result is some(longest) and longest <= now - moment }
  claim every span in spans {
    if span.state == :empty and span.end - span.start > rules.flicker {
      result is some(longest) and longest <= now - span.end
    }
  }

  // Nothing else cuts it short, which could drop a doubtful bike from the list.
  claim if result is some(longest) {
    absent_at == now - longest or was_emptied_until(spans, now - longest, rules)
  }

  later(last_emptied(spans, rules), absent_at).map(start => now - start)
}

// Returns the end of the last real empty period.
fn last_emptied(spans: [Span], rules: Rules) -> Moment? {
  spans.filter(span => span.is_real_empty(rules.flicker)).max_by(span => span.end)?.end
}

// Returns the last time that the bike was scanned elsewhere, or another was scanned in its space.
// A scan in a space that it was covering at the time is no proof that it was away.
fn last_seen_away(evidence: Evidence) -> Moment? {
  elsewhere = evidence.sightings.filter(
    scan => is_outside_its_spaces(evidence, scan) and not evidence.overhangs.has(scan)
  )
  later(elsewhere.max_by(scan => scan.at)?.at, last_scan_of_another(evidence))
}

// The same, but with the scans in a space that the bike was covering and no longer does. One of
// those may have been a move, so it cuts the shortest stay.
fn last_possible_move(evidence: Evidence) -> Moment? {
  elsewhere = evidence.sightings.filter(scan => is_outside_its_spaces(evidence, scan))
  later(elsewhere.max_by(scan => scan.at)?.at, last_scan_of_another(evidence))
}

fn is_outside_its_spaces(evidence: Evidence, scan: Scan) -> Bool {
  not evidence.covers.any(
    cover => cover.space == scan.space and (cover.since else scan.at) <= scan.at
  )
}

fn last_scan_of_another(evidence: Evidence) -> Moment? {
  evidence.scans_here.filter(scan => scan.sticker != evidence.sticker).max_by(scan => scan.at)?.at
}

// Returns the latest of `spots`, and of those that the sensor's own readings show.
pub fn last_blind_spot(
  spans: [Span],
  spots: [BlindSpot],
  seal: Seal?,
  rules: Rules,
  now: Moment,
) -> BlindSpot? {
  claim every spot in spots { result is some(last) and spot.until <= last.until }
  claim every i in 0..spans.size {
    if timeline.ends_gap(spans, i, rules.flicker) { is_allowed_for(spans[i], result, seal) }
  }

  claim every span in spans {
    if span.state != :occupied and span.end - span.start > rules.flicker {
      is_allowed_for(span, result, seal)
    }
  }

  // There's no other doubt.
  claim if result is some(last) and not spots.has(last) {
    (any i in 0..spans.size {
      last.until <= spans[i].end and timeline.ends_gap(spans, i, rules.flicker)
    })
      and any i in 0..spans.size {
        last.until <= spans[i].end and not timeline.is_harmless(spans, i, rules.flicker)
      }
  }

  other = spots.max_by(spot => spot.until)
  gap = open_gaps(spans, seal, rules, now).max_by(span => span.end) else return other
  doubt: Doubt = if gap.state == :offline { :outage } else { :flickering }
  own = BlindSpot { until: gap.end, doubt }.under(seal, now)
  if other is some(spot) and spot.until > own.until { spot } else { own }
}

// Returns the gaps in the readings, except those that are wholly between two scans of the seal.
fn open_gaps(spans: [Span], seal: Seal?, rules: Rules, now: Moment) -> List<Span> {
  gaps = timeline.gaps(spans, rules.flicker)
  worn = seal else return gaps
  start = timeline.settled_from(spans, worn.first, rules.flicker) else return gaps
  gaps.filter(gap => not (start <= gap.start and gap.end <= worn.last and gap.end < now))
}

// Whether a scan at `start` is after the bike was last away, and no sooner than `earliest`. A
// sighting elsewhere at the very same moment counts against the scan.
fn can_count_from(start: Moment, absent_at: Moment?, earliest: Moment?) -> Bool {
  if absent_at is some(moment) and moment >= start { return false }
  if earliest is some(moment) and moment > start { return false }
  true
}

fn later(first: Moment?, second: Moment?) -> Moment? {
  (some(a), some(b)) = (first, second) else return first else second
  max(a, b)
}

// ## Terms for the claims

spec fn is_in_place(evidence: Evidence, scan: Scan) -> Bool {
  any cover in evidence.covers {
    cover.space == scan.space and not (cover.since is some(since) and scan.at < since)
  }
}

// Whether an empty period that was longer than a flicker ended at `moment`.
pub spec fn was_emptied_until(spans: [Span], moment: Moment, rules: Rules) -> Bool {
  any span in spans {
    span.state == :empty and span.end - span.start > rules.flicker and span.end == moment
  }
}

spec fn is_absent_at(evidence: Evidence, moment: Moment, rules: Rules) -> Bool {
  was_emptied_until(evidence.spans, moment, rules)
    or (any scan in evidence.sightings {
      scan.at == moment and not is_in_place(evidence, scan) and not evidence.overhangs.has(scan)
    })
    or any scan in evidence.scans_here { scan.at == moment and scan.sticker != evidence.sticker }
}

// Whether all of a gap is before the blind spot ends, or else is within the sealed period.
spec fn is_allowed_for(gap: Span, spot: BlindSpot?, seal: Seal?) -> Bool {
  seals.vouches(seal, gap.start, gap.end)
    or (spot is some(last) and (gap.end <= last.until or seals.vouches(seal, last.until, gap.end)))
}

spec fn was_never_away_from(evidence: Evidence, start: Moment, rules: Rules) -> Bool {
  every moment: Moment {
    if is_absent_at(evidence, moment, rules) { moment < start }
  }
}

// From `start` on, the bike wasn't scanned elsewhere, no other was scanned in its space, and there
// was no outside reason to distrust the sensor.
spec fn is_uncontested_since(evidence: Evidence, spots: [BlindSpot], start: Moment) -> Bool {
  (every spot in spots { spot.until <= start })
    and (every scan in evidence.sightings { scan.at < start or is_in_place(evidence, scan) })
    and every scan in evidence.scans_here { scan.at < start or scan.sticker == evidence.sticker }
}

// Whether the sensor and the seal carry a stay on from `scan` for at least `length`.
pub spec fn proves(
  evidence: Evidence,
  spots: [BlindSpot],
  scan: Scan,
  length: Duration,
  seal: Seal?,
  rules: Rules,
) -> Bool {
  is_undisturbed_since(evidence, spots, scan.at, seal, rules)
    and has_no_gap_since(evidence.spans, scan.at, seal, rules)
    and seals.has_no_break_after(evidence.sightings, scan.at)
    and (if seal is some(worn) { worn.is_shown_by(evidence.sightings) })
    and any span in evidence.spans { span.state == :occupied and length <= span.end - scan.at }
}

// No seal vouches for a real empty period.
spec fn is_undisturbed_since(
  evidence: Evidence,
  spots: [BlindSpot],
  start: Moment,
  seal: Seal?,
  rules: Rules,
) -> Bool {
  is_uncontested_since(evidence, spots, start) and every span in evidence.spans {
    span.end <= start
      or span.state == :occupied
      or span.end - span.start <= rules.flicker
      or (span.state == :offline and seals.vouches(seal, max(span.start, start), span.end))
  }
}

pub spec fn has_no_gap_since(spans: [Span], start: Moment, seal: Seal?, rules: Rules) -> Bool {
  every i in 0..spans.size {
    spans[i].end <= start
      or not timeline.ends_gap(spans, i, rules.flicker)
      or seals.vouches(seal, max(spans[i].start, start), spans[i].end)
  }
}

spec fn has_only_flickered_since(
  evidence: Evidence,
  spots: [BlindSpot],
  start: Moment,
  rules: Rules,
) -> Bool {
  is_uncontested_since(evidence, spots, start) and every i in 0..evidence.spans.size {
    evidence.spans[i].end <= start or timeline.is_harmless(evidence.spans, i, rules.flicker)
  }
}
