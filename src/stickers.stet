// Stickers wear out, and attendants put new ones on. A number is never given to another bike, so
// all the scans of a bike's stickers are that bike's, wherever and whenever they were made.
import graph { UnionFind }
import ./scans { Scan }

// A scan's word that its sticker was put on the bike that had another.
pub data Replacement { old_sticker: Text, new_sticker: Text, at: Moment }

// Gives each scan its bike's newest sticker, so that from here on a bike has only one.
pub fn use_newest(edit scanned: List<Scan>, replacements: [Replacement]) {
  if replacements.is_empty() { return }

  var bikes = Bikes.new(scanned)
  for one in replacements.sorted_by(one => one.at) { bikes.join(one) }
  for edit scan in scanned { scan.sticker = bikes.newest_of(scan.sticker) }
}

// Which of the scanned stickers have been on the same bike.
type Bikes {
  numbers: Map<Text, Size>,  // by sticker
  sets: UnionFind,           // of those numbers, with a set for each bike
  newest: List<Text>,        // each bike's sticker, by the root of its set
}

// At first, each sticker is a bike of its own.
fn Bikes.new(scanned: [Scan]) -> Bikes {
  var numbers = Map<Text, Size>(), newest = List<Text>()
  for scan in scanned {
    if numbers.has(scan.sticker) { continue }
    numbers[scan.sticker] = newest.size
    newest.push(scan.sticker)
  }

  Bikes { numbers, sets: UnionFind.new(), newest }
}

fn Bikes.join(edit self, replacement: Replacement) {
  replaced = @numbers.get(replacement.old_sticker) else return
  added = @numbers.get(replacement.new_sticker) else return

  // The new sticker may itself have been replaced by now, and saying this again doesn't undo that.
  // It's only back on the bike if it replaces the newest.
  current = @newest_of(replacement.new_sticker)
  newest = if current == replacement.old_sticker { replacement.new_sticker } else { current }
  _ = @sets.union(replaced, added)
  @newest[@sets.find(added)] = newest
}

fn Bikes.newest_of(edit self, sticker: Str) -> Text {
  number = @numbers.get(sticker) else panic("the sticker was scanned")
  @newest[@sets.find(number)]
}
