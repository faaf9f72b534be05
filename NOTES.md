# Notes
A *flicker* is the time that `--flicker` gives, or an interruption in a sensor's reading that's no
longer than that. A scan counts only while it's within the history, in every rule here.

## Rules that must always hold
1. A bike is listed as overdue only when its shortest possible stay exceeds the limit.
2. A sighting elsewhere, a real empty period or a seal's break restarts the count. No bike is OVERDUE
   or CHECK on time from before one, whatever its seal says.
3. A commuter is never called overdue when the records show an outage, a faulty sensor or a wide
   neighbor that could have hidden their trips. In a shortest stay, a seal vouches only for the time
   between two of that bike's scans that show it intact.
4. If a sensor only flickered through two changes of bike, or while a bike went elsewhere and came
   back, no bike is OVERDUE on it until it has read really empty.
5. A brief flicker doesn't save a bike that never left.
6. A new sticker doesn't save a bike that never left, if the scan names the old one.
7. If a bike in a rack was scanned or sensed, and its longest stay exceeds the limit, its space is
   on the list.
8. A wide bike doesn't lose its row just because it was scanned in a space that it was covering,
   whichever scan came last. That holds only while it covers the space of its latest scan, which ends
   if that space then reads really empty, or another bike is scanned there. The bike can then drop
   off the list until its next scan.
9. Each bike appears once, even when it covers two spaces, and no space is in two bikes' rows.
10. A scan that's sent twice in a row gives the same list as one that's sent once.
11. No list is printed from part of the data.

## Other rules

### Times and records
- A day is 24 hours, and times are printed in UTC. Stays are rounded outward to the hour, after the
  verdict is made.
- Any time between the sensor server's `recorded_until` and the list's time counts as an outage, and
  the list says so if that's longer than a flicker.
- The two servers' clocks may differ by a flicker. A scan that close to an arrival or a departure
  can cast doubt on another bike, but only one from after the sensor came on starts a count.
- A malformed record, or a blank name, seal or `replaces`, stops the whole list.
- Stickers, spaces and seals' numbers are compared exactly. Changes for a space that isn't in the
  layout are ignored.

### Counting a stay
- A bike is placed where its latest scan was made.
- A sensor alone proves no stay, since it can't tell one bike from the next and may be stuck. The
  shortest stay begins at a scan, so a bike that's first scanned late is only doubtful until the
  limit has passed since that scan.
- Another bike's scan in the same space restarts the count, and so does a scan of the bike in a
  space that isn't in the layout.
- A *gap* is an outage that's longer than a flicker, or flickers that add up to more than one, with
  no longer occupied reading between them. It restarts the shortest stay at the next scan, but not
  the longest. A briefer outage is just a flicker.
- An empty period isn't real if a bike was scanned there at least a flicker from both its ends. It
  counts as an outage, and so do the others back to the sensor's last occupied reading that was
  longer than a flicker, and on to its next.

### Suspect sensors
- A sensor is suspect if it's offline or has never reported, read empty at the last scan in its
  space, is stuck, or flickered 20 times in the last day. Only the first of these that applies is
  listed.
- A sensor is stuck if it shows any of these four signs since it last read really empty, even once
  the bike has gone. It then proves nothing until it has read really empty again, or the scans that
  exposed it have left the history.
  - **It missed two swaps.** The sticker changed twice from one scan in its space to the next, each
    time with no gap between the two scans. A change back to an earlier sticker counts.
  - **It missed a trip.** A bike was scanned in its space, then elsewhere, then there again, with no
    gap between the two scans in its space. Elsewhere is any space that the bike wasn't covering at
    that scan, even one that later joins its row.
  - **It missed a seal's break.** The last scan that showed a seal intact and the one that found the
    break were both in its space, with no gap between them.
  - **It missed a move.** During one occupied reading, with not even a flicker, two bikes were
    scanned in its space, or one was scanned both there and in a space outside its row. A space in
    the row counts too, if the bike wasn't covering it at that scan, and it has read really empty
    since the bike was scanned in both. So a space's joining the row doesn't take the sign back.
- For the first three signs, an outage that either scan was made in counts as a gap between them.

### Which spaces are one bike
- A *double scan* is a bike's being scanned in two neighboring spaces within a flicker.
- Now, up to three neighboring spaces are one bike if no two hold different scanned bikes, and their
  sensors tripped within 30 seconds, or may have during an outage or before the records begin. So
  are spaces that were both occupied at a wide mark or a double scan, even if the bike's own sensor
  was out. Of four such spaces, a scanned bike keeps the one after its own.
- A bike was *covering* a space at one of its scans if the same rule holds of the readings at that
  scan, give or take a flicker, with these differences:
  - Only the bike's own marks and double scans count. They may be earlier or later, if neither space
    read really empty in between.
  - A space held the bike that was last scanned in it by then, unless that one had been seen
    elsewhere, or this one was scanned there within a flicker.
  - Of four such spaces, the bike may have covered any three.

### A wide bike's stays
- Its longest stay is the longest that any space in its row gives it, among those where it was the
  last bike scanned. Its shortest stay and its seal go by the space of its latest scan.
- A scan in another space that it was covering doesn't cut its longest stay, whatever happens there
  afterward. It still cuts the shortest, once the bike no longer covers that space.
- Its count starts after its last scan in another of its spaces, if that space's sensor is stuck, or
  the space has since had an outage, another wide neighbor or another bike's scan.
- If it's within the limit, but a sensor that it reaches has been on for longer with no scan there,
  that space is listed as a `?`.

### Doubt from a wide neighbor
- If two or three neighboring sensors that tripped together hold different bikes, each is doubtful
  until the other has left or been seen elsewhere, and its count starts at the next scan. A scan one
  space further along isn't elsewhere, since that may be the same bike's far end. A longer
  `--history` can separate two bikes older than the records.
- A bike casts that doubt on both its neighbors if it's *known to be wide*: any scan marked it, or it
  ever had a double scan in two occupied spaces, in any rack. They were occupied if, at some moment
  within a flicker of either scan, neither sensor read really empty, so an offline sensor counts as
  occupied. Even if they weren't, the bike casts doubt on those two spaces.
- A bike that was covering a neighboring space at its scan casts that doubt on a later bike in the
  scanned space, as if its scan had named the other, unless the scanned space has read really empty
  since. That cuts only the shortest stay.

### New stickers
- A scan's `replaces` makes one bike of its sticker and the one that it names, in all of their scans,
  earlier or later and in any space. So a later scan of the old sticker is the same bike's, and in
  these rules, going from one to the other is no change of sticker or of bike.
- Two bikes that both name a sticker which no scan has stay two.
- If two stickers replace the same one, the newest is the one that first said so later. A sticker
  that was replaced is the newest again only if it replaces the newest. If it's then replaced by the
  same one as before, that's a new replacement.

### Seals
- A bike wears a seal from its first scan with that number, until a break, a real empty period, a
  sighting elsewhere or another bike's scan in its space. A later scan with the number starts afresh.
  Those last three are just what cuts the longest stay, so a scan in a space that the bike was
  covering doesn't end the wearing. Numbers are compared only among one bike's scans.
- A seal that's scanned up to a flicker before the sensor came on can be found broken later, but only
  a scan from after the sensor came on starts the wearing.
- A *break* is a scan with `seal_broken`, or with another number than the seal that the bike wears.
  The shortest stay begins there at the earliest. If the bike wore a seal, the longest begins no
  earlier than the last scan that showed it intact. A break has no reason of its own in a doubtful
  row.
- A scan that only repeats a break and a new seal still shows that seal intact. The scan that it
  repeats may itself be a repeat.
- The sealed period runs from the first to the last scan that shows the seal that's worn now, both
  included. In the shortest stay:
  - A gap that's wholly within the period cuts nothing. Interruptions with no longer occupied reading
    between them count as one, so all of them have to be within it.
  - Any other doubt from a gap or a wide neighbor that ends within the period cuts only at the
    period's first scan.
  - A doubt that lasts beyond the period cuts as if there were no seal. So does one that's still
    there at the list's time, even if the seal is scanned at that very moment, and a stuck sensor's.
  - The same goes for such doubts in a wide bike's other spaces. If one of those has an outage after
    the period, the count starts after the bike's scans there, even those within the period.
  - A seal lifts no other cut.
- With `--seal-after DAYS`, a scanned bike that's within the limit, wears no seal and has a longest
  stay of more than DAYS gets a `seal` row. If its other spaces are listed as a `?`, that row names
  only the space of its latest scan, and both rows come before those of the spaces' sensors.
