// The numbered seals that attendants put through a bike's spokes and its rack. One snaps when the
// bike is taken out.
import ./scans { Scan }

// A scan that found a seal snapped, gone or replaced, which counts as a trip.
pub data Break {
  found: Scan,
  intact: Scan?,  // the last scan that showed that seal, if the bike wore one
}

// A seal that a bike wears, and the first and last scans that showed it intact.
pub data Seal { number: Text, first: Moment, last: Moment }

// Whether a scan says anything about a seal.
pub fn is_check(scan: Scan) -> Bool { scan.seal is not none or scan.is_seal_broken }

// Returns the breaks among one bike's checks, which are oldest first.
pub fn breaks(checks: [Scan]) -> List<Break> {
  var found = List<Break>()
  for number, scan in checks {
    intact: Scan? = if checks.get(number - 1) is some(last) and last.seal is not none {
      last
    } else {
      none
    }

    if scan.is_seal_broken or (intact is some(last) and last.seal != scan.seal) {
      found.push(Break { found: scan, intact })
    }
  }

  found
}

// Returns the seal that a bike wears after its checks, which are oldest first.
pub fn worn(checks: [Scan]) -> Seal? {
  var seal: Seal? = none
  for scan in checks {
    first = if seal is some(kept) and kept.number == scan.seal?.value and not scan.is_seal_broken {
      kept.first
    } else {
      scan.at
    }

    seal = scan.seal.map(number => Seal { number: number.value, first, last: scan.at })
  }

  seal
}
