// The numbered seals that attendants put through a bike's spokes and its rack. One snaps when the
// bike is taken out.
import ./scans { Scan }

// A scan that found a seal snapped, gone or swapped, which counts as a trip.
pub data Break {
  found: Scan,
  intact: Scan?,  // the last scan that showed that seal, if the bike wore one
}

// A seal that a bike wears, and the first and last scans that showed it intact.
pub data Seal { number: Text, first: Moment, last: Moment }

// Whether a scan says anything about a seal.
pub fn is_check(scan: Scan) -> Bool { scan.seal is not none or scan.is_seal_broken }

// A scan that records both a break and a new seal may be sent twice, and would then seem to find
// that new seal broken. This leaves each repeat just showing it intact.
pub fn drop_repeated_breaks(edit scanned: List<Scan>, flicker: Duration) {
  proved require scans.is_oldest_first(scanned)

  // Each repeat loses its break, and nothing else changes.
  claim scanned.size == (old scanned).size
    and every i in 0..scanned.size { scanned[i] == counted_once(old scanned, i, flicker) }

  spec sent = scanned
  var last_sent = Map<(Text, Text, Text), Moment>()  // by sticker, space and seal
  for done, edit scan in scanned {
    invariant every i in 0..done {
      if renewal_of(sent[i]) is some(key) {
        last_sent.get(key) is some(moment) and sent[i].at <= moment
      }
    }

    invariant every key, moment in last_sent {
      any i in 0..done { renewal_of(sent[i]) == key and sent[i].at == moment }
    }

    if not scan.is_seal_broken { continue }
    number = scan.seal else continue
    key = (scan.sticker, scan.space, number.value)
    is_again = last_sent.get(key) is some(moment) and scan.at - moment <= flicker
    last_sent[key] = scan.at
    if is_again { scan.is_seal_broken = false }
  }
}

// Returns the breaks among one bike's checks, which are oldest first.
pub fn breaks(checks: [Scan]) -> List<Break> {
  // Nothing else is taken for a break.
  claim if are_checks(checks) {
    every one in result { is_among(one, checks) }
  }

  // No snapped seal is missed, and no change of number.
  claim every scan in checks {
    if scan.is_seal_broken {
      any one in result { one.found == scan }
    }
  }

  claim if are_checks(checks) {
    every j in 0..checks.size {
      every i in 0..j {
        if ends_seal(checks[i], checks[j]) {
          any one in result {
            follows(one, checks[i]) and (one.found == checks[j] or one.found.seal != checks[i].seal)
          }
        }
      }
    }
  }

  var found = List<Break>()
  for number, scan in checks {
    intact: Scan? = if checks.get(number - 1) is some(last) and last.seal is not none {
      last
    } else {
      none
    }

    if scan.is_seal_broken or (intact is some(last) and last.seal != scan.seal) {
      found.push(Break { found: scan, intact })
    }
  }

  found
}

// Returns the seal that a bike wears after its checks, which are oldest first.
pub fn worn(checks: [Scan]) -> Seal? {
  claim result?.number == checks.last()?.seal?.value
  claim if are_checks(checks) and result is some(seal) { seal.is_shown_by(checks) }

  var seal: Seal? = none
  for scan in checks {
    first = if seal is some(kept) and kept.number == scan.seal?.value and not scan.is_seal_broken {
      kept.first
    } else {
      scan.at
    }

    seal = scan.seal.map(number => Seal { number: number.value, first, last: scan.at })
  }

  seal
}

// ## Terms for the claims

pub spec fn says_anything(scan: Scan) -> Bool { scan.seal is not none or scan.is_seal_broken }

// The bike, the space and the number, of a scan that records both a break and a new seal.
spec fn renewal_of(scan: Scan) -> (Text, Text, Text)? {
  if scan.is_seal_broken { (scan.sticker, scan.space, (try scan.seal).value) } else { none }
}

// A scan, without its break if an earlier one recorded the same renewal at most a flicker before.
spec fn counted_once(all: [Scan], i: Int, flicker: Duration) -> Scan? {
  scan = try all.get(i)
  is_repeat = renewal_of(scan) is not none and any first in 0..i {
    renewal_of(all[first]) == renewal_of(scan) and scan.at - all[first].at <= flicker
  }

  Scan { ..scan, is_seal_broken: scan.is_seal_broken and not is_repeat }
}

pub spec fn are_checks(checks: [Scan]) -> Bool {
  scans.is_oldest_first(checks) and every scan in checks { says_anything(scan) }
}

// Whether `found` contradicts the seal that `intact` showed.
pub spec fn ends_seal(intact: Scan, found: Scan) -> Bool {
  intact.seal is not none
    and (found.is_seal_broken or (found.seal is not none and found.seal != intact.seal))
}

pub spec fn is_among(one: Break, checks: [Scan]) -> Bool {
  checks.has(one.found)
    and if one.intact is some(intact) {
      checks.has(intact) and intact.at <= one.found.at and ends_seal(intact, one.found)
    } else {
      one.found.is_seal_broken
    }
}

// Whether a seal that was last intact at `scan`, or later, was broken.
pub spec fn follows(one: Break, scan: Scan) -> Bool {
  one.intact is some(intact) and scan.at <= intact.at
}

// Whether one bike's scans show the seal at both ends of its period, and nothing else since it
// began.
pub spec fn Seal.is_shown_by(self, sightings: [Scan]) -> Bool {
  (any scan in sightings { scan.at == @first and scan.seal?.value == @number })
    and (any scan in sightings { scan.at == @last and scan.seal?.value == @number })
    and every scan in sightings {
      if scan.at > @first and says_anything(scan) {
        scan.seal?.value == @number and not scan.is_seal_broken
      }
    }
}

// Whether the time from `start` to `end` is within the sealed period.
pub spec fn vouches(seal: Seal?, start: Moment, end: Moment) -> Bool {
  seal is some(worn) and worn.first <= start and end <= worn.last
}

// Whether `found` contradicts the seal that `intact` showed, and nothing did before it.
pub spec fn is_first_to_end(sightings: [Scan], intact: Scan, found: Scan) -> Bool {
  intact.at < found.at and ends_seal(intact, found) and every scan in sightings {
    if intact.at <= scan.at < found.at and says_anything(scan) { scan.seal == intact.seal }
  }
}

// Whether no scan after `start` found a seal broken, or another in place of one shown from then on.
pub spec fn has_no_break_after(sightings: [Scan], start: Moment) -> Bool {
  every found in sightings {
    found.at <= start
      or (not found.is_seal_broken and every intact in sightings {
        intact.at < start or not is_first_to_end(sightings, intact, found)
      })
  }
}

// Whether no scan after `start` found a seal broken, or contradicts any earlier one.
pub spec fn is_uncontradicted_after(sightings: [Scan], start: Moment) -> Bool {
  every found in sightings {
    found.at <= start
      or (not found.is_seal_broken
        and every intact in sightings { intact.at > found.at or not ends_seal(intact, found) })
  }
}

// Whether a seal was shown at `moment`, and is contradicted by a scan from then on.
pub spec fn was_broken_from(sightings: [Scan], moment: Moment) -> Bool {
  any intact in sightings {
    intact.at == moment
      and any found in sightings { moment <= found.at and ends_seal(intact, found) }
  }
}
