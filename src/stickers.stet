// Stickers wear out, and attendants put new ones on. A number is never given to another bike, so
// all the scans of a bike's stickers are that bike's, wherever and whenever they were made.
import graph { UnionFind }
import ./scans { Scan }

// A scan's word that its sticker was put on the bike that had another.
pub data Replacement { old_sticker: Text, new_sticker: Text, at: Moment }

// Gives each scan its bike's newest sticker, so that from here on a bike has only one.
pub fn use_newest(edit scanned: List<Scan>, replacements: [Replacement]) {
  // No scan is lost, and only its sticker changes.
  claim scanned.size == (old scanned).size and every i in 0..scanned.size {
    scanned[i] == Scan { ..(old scanned)[i], sticker: scanned[i].sticker }
  }

  claim if replacements.is_empty() { scanned == old scanned }

  // Neither a scan of the same sticker nor one of the sticker that it replaces is another bike's.
  claim every i in 0..scanned.size {
    every j in 0..scanned.size {
      if are_linked((old scanned)[i].sticker, (old scanned)[j].sticker, replacements) {
        scanned[i].sticker == scanned[j].sticker
      }
    }
  }

  // No scan gets another bike's sticker, whichever stickers were really on each bike.
  claim every bike: Set<Text> {
    if agrees_with(bike, old scanned, replacements) {
      every i in 0..scanned.size {
        bike.has(scanned[i].sticker) == bike.has((old scanned)[i].sticker)
      }
    }
  }

  if replacements.is_empty() { return }

  spec before = scanned
  var bikes = Bikes.new(scanned)
  in_order = replacements.sorted_by(one => one.at)
  for done, one in in_order {
    invariant every earlier in in_order[..done] { bikes.has_joined(earlier) }
    invariant every bike: Set<Text> {
      if agrees_with(bike, before, replacements) { bikes.keeps_apart(bike) }
    }

    bikes.join(one)
  }

  spec joined = bikes
  for done, edit scan in scanned {
    invariant scanned.size == before.size and bikes.is_of(before)
    invariant every sticker: Text { bikes.shown(sticker) == joined.shown(sticker) }
    invariant every i in 0..done {
      scanned[i] == Scan { ..before[i], sticker: joined.shown(before[i].sticker) }
    }

    scan.sticker = bikes.newest_of(scan.sticker)
  }
}

// Which of the scanned stickers have been on the same bike.
type Bikes {
  numbers: Map<Text, Size>,  // by sticker
  sets: UnionFind,           // of those numbers, with a set for each bike
  newest: List<Text>,        // each bike's sticker, by the root of its set
}
  claim every _, number in @numbers { number < @newest.size }

// At first, each sticker is a bike of its own.
fn Bikes.new(scanned: [Scan]) -> Bikes {
  claim result.is_of(scanned)
  claim every sticker: Text { result.shown(sticker) == sticker }

  var numbers = Map<Text, Size>(), newest = List<Text>()
  for scan in scanned {
    if numbers.has(scan.sticker) { continue }
    numbers[scan.sticker] = newest.size
    newest.push(scan.sticker)
  }

  Bikes { numbers, sets: UnionFind.new(), newest }
}

fn Bikes.join(edit self, replacement: Replacement) {
  claim @numbers == old @numbers and @newest.size == (old @newest).size
  claim @has_joined(replacement)
  claim every earlier: Replacement {
    if (old self).has_joined(earlier) { @has_joined(earlier) }
  }

  claim every bike: Set<Text> {
    if (old self).keeps_apart(bike)
        and (not @numbers.has(replacement.old_sticker)
          or bike.has(replacement.old_sticker) == bike.has(replacement.new_sticker)) {
      @keeps_apart(bike)
    }
  }

  replaced = @numbers.get(replacement.old_sticker) else return
  added = @numbers.get(replacement.new_sticker) else return

  // The new sticker may itself have been replaced by now, and saying this again doesn't undo that.
  // It's only back on the bike if it replaces the newest.
  current = @newest_of(replacement.new_sticker)
  newest = if current == replacement.old_sticker { replacement.new_sticker } else { current }
  _ = @sets.union(replaced, added)
  @newest[@sets.find(added)] = newest
}

fn Bikes.newest_of(edit self, sticker: Str) -> Text {
  claim result == (old self).shown(sticker) and @numbers == old @numbers
  claim every other: Text { @shown(other) == (old self).shown(other) }

  number = @numbers.get(sticker) else panic("the sticker was scanned")
  @newest[@sets.find(number)]
}

// ## Terms for the claims

spec fn was_scanned(sticker: Str, scanned: [Scan]) -> Bool {
  any scan in scanned { scan.sticker == sticker }
}

spec fn are_linked(first: Str, second: Str, replacements: [Replacement]) -> Bool {
  first == second
    or any one in replacements { one.old_sticker == first and one.new_sticker == second }
}

// Whether these could be all of one bike's stickers. No scanned sticker replaces one of them, or is
// replaced by one, without being among them.
spec fn agrees_with(bike: Set<Text>, scanned: [Scan], replacements: [Replacement]) -> Bool {
  every one in replacements {
    if was_scanned(one.old_sticker, scanned) {
      bike.has(one.old_sticker) == bike.has(one.new_sticker)
    }
  }
}

spec fn Bikes.is_of(self, scanned: [Scan]) -> Bool {
  every sticker: Text { @numbers.has(sticker) == was_scanned(sticker, scanned) }
}

spec fn Bikes.root_of(self, sticker: Str) -> Int? {
  @sets.smallest_in_set(try @numbers.get(sticker))
}

spec fn Bikes.shown(self, sticker: Str) -> Text {
  root = @root_of(sticker) else return sticker
  @newest.get(root) else sticker
}

spec fn Bikes.has_joined(self, one: Replacement) -> Bool {
  (some(replaced), some(added)) =
    (@root_of(one.old_sticker), @root_of(one.new_sticker)) else return true
  replaced == added
}

spec fn Bikes.keeps_apart(self, bike: Set<Text>) -> Bool {
  every sticker: Text { bike.has(@shown(sticker)) == bike.has(sticker) }
}
