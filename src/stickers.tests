import random
import ./helpers { at, scan_of }

// Takes one scan an hour, as its sticker and the one that it replaces, and returns the stickers
// that those scans end up with.
fn shown_for(said: [(Str, Str?)]) -> Text {
  var scanned = List<Scan>(), replacements = List<Replacement>()
  for hour, (sticker, replaces) in said {
    scanned.push(scan_of(sticker, "A1", 1h * hour))
    if replaces is some(old_sticker) {
      replacements.push(Replacement { old_sticker, new_sticker: sticker, at: at(1h * hour) })
    }
  }

  use_newest(edit scanned, replacements)
  scanned.map(scan => scan.sticker).join(" ")
}

test "saying it late or again doesn't bring back a sticker that was replaced since" {
  expect shown_for([("x", none), ("y", each(some("x"), none)), ("z", "y"), ("y", "x")]) == "z z z z"
}

test "of two stickers that replace the same one, the later is shown" {
  expect shown_for([("x", none), ("y", "x"), ("z", "x"), ("y", "x")]) == "z z z z"
}

test "a sticker can be put back, and replaced again" {
  expect shown_for([("x", none), ("y", "x"), ("x", "y")]) == "x x x"
  expect shown_for([("x", none), ("y", "x"), ("x", "y"), ("y", "x")]) == "y y y y"
}

test "a sticker can replace two, or one that's only scanned later" {
  expect shown_for([("w", none), ("y", "w"), ("y", "x"), ("x", none), ("c", none)]) == "y y y y c"
}

test "replacements at the same moment count in the order they came" {
  (first, second) = each(("y", "z"), ("z", "y"))
  var scanned = [scan_of("x", "A1", 0s), scan_of("y", "A1", 1h), scan_of("z", "A1", 1h)].list()
  replacements = [first, second].map(new_sticker => {
    Replacement { old_sticker: "x", new_sticker, at: at(1h) }
  })

  use_newest(edit scanned, replacements)
  expect scanned.all(scan => scan.sticker == second)
}

// This runs into a test's limit on steps if the work grows with the square of the stickers.
test "a bike with very many stickers doesn't hold up the list" {
  is_chain = each(true, false)
  var scanned = List.filled_by(100_000, number => scan_of("{number}", "A1", 1s * number))
  replacements = List.filled_by(99_999, number => Replacement {
    old_sticker: if is_chain { "{number}" } else { "0" },
    new_sticker: "{number + 1}",
    at: at(1s * (number + 1)),
  })

  use_newest(edit scanned, replacements)
  expect scanned.all(scan => scan.sticker == "99999")
}

// ## Rounds in which it's known which bike each scan was of

type BikeNumber = Int where 0 <= it <= 2

type Visit =
  | plain
  | new_sticker
  | says_again(u8)    // names any sticker that the bike has had, even the one that it has now
  | old_one_read(u8)  // an earlier sticker is scanned, with what its first scan said
  | names_unknown

test "each scan ends up with the last sticker that was put on its bike" (
  visits: List<(BikeNumber, Visit)>,
  seed: u64,
) {
  var put_on = List.filled_by(3, bike => List.filled(1, "{bike}-0"))
  var scanned = List.filled_by(3, bike => scan_of(put_on[bike][0], "A{bike}", 0s))
  var replacements = List<Replacement>()
  for hour, (bike, visit) in visits {
    edit own = put_on[bike]
    if visit == :new_sticker { own.push("{bike}-{own.size}") }
    read = if visit is :old_one_read(pick) { Int(pick) % own.size } else { own.size - 1 }
    replaces: Text? = match visit {
      :plain => none
      :new_sticker | :old_one_read(_) => own.get(read - 1)
      :says_again(pick) => own[Int(pick) % own.size]
      :names_unknown => "unreadable"
    }

    scan = scan_of(own[read], "A{bike}", 1h * (hour + 1))
    scanned.push(scan)
    if replaces is some(old_sticker) {
      replacements.push(Replacement { old_sticker, new_sticker: scan.sticker, at: scan.at })
    }
  }

  var rng = random.new(seed)
  rng.shuffle(edit scanned)
  rng.shuffle(edit replacements)
  expected = scanned.map(scan => {
    own = put_on[scan.space[1..].to_int() else panic("not a space of ours")]
    Scan { ..scan, sticker: own[own.size - 1] }
  })

  use_newest(edit scanned, replacements)
  expect scanned == expected
}
