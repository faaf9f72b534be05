// The numbered seals that attendants put through a bike's spokes and its rack. One snaps when the
// bike is taken out.
import ./scans { Scan }

// A scan that found a seal snapped, gone or replaced, which counts as a trip.
pub data Break {
  found: Scan,
  intact: Scan?,  // the last scan that showed that seal, if the bike wore one
}

// Whether a scan says anything about a seal.
pub fn is_check(scan: Scan) -> Bool { scan.seal is not none or scan.is_seal_broken }

// Returns the breaks among one bike's checks, which are oldest first.
pub fn breaks(checks: [Scan]) -> List<Break> {
  var found = List<Break>()
  for number, scan in checks {
    intact: Scan? = if checks.get(number - 1) is some(last) and last.seal is not none {
      last
    } else {
      none
    }

    if scan.is_seal_broken or (intact is some(last) and last.seal != scan.seal) {
      found.push(Break { found: scan, intact })
    }
  }

  found
}
