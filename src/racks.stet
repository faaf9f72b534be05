// One rack as the survey sees it.
import ./scans { ScanIndex }
import ./space { Space }
import ./stay { Rules }
import ./timeline { Window }

// A rack's spaces, and all else that it takes to judge the bikes and the sensors in them.
pub data Rack {
  spaces: List<Space>,         // in order, so a space's position says which its neighbors are
  index: read ScanIndex,       // of the whole garage's scans
  known_wide: read Set<Text>,  // the stickers that `wide.known_wide` found in the whole garage
  window: Window,
  rules: Rules,
}

// The positions from `first` to before `end`, of spaces that hold one bike at most.
pub data Run { first: Int, end: Int }

pub fn Rack.spaces_in(self, run: Run) -> [Space] { @spaces[run.first..run.end] }
