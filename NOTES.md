# Notes

## Open questions about the spec
- Is a space "occupied" at a double scan if its sensor was offline? It's taken to be, since that
  spares the commuter. One that read really empty isn't, since that scan may have been a slip.
- Does a wide wreck still cover both its spaces, for rule 13, if the space of its latest scan reads
  really empty after that scan? It's taken not to until its next scan, since nothing shows what came
  back there. So it can still drop off the list until then, as README.md's limits say.

## Rules that must always hold
A scan counts only while it's within the history, in these rules and in all the others.

1. A bike is listed as overdue only when its shortest possible stay exceeds the limit.
2. A sighting elsewhere, a real empty period or a seal's break restarts the count. No bike is OVERDUE
   or CHECK on time from before one, whatever its seal says.
3. A commuter is never called overdue when the records show an outage, a faulty sensor or a wide
   neighbor that could have hidden their trips. In a shortest stay, a seal vouches only for the time
   between two of that bike's scans that show it intact.
4. A brief flicker doesn't save a bike that never left.
5. Each bike appears once, even when it covers two spaces, and no space is in two bikes' rows.
6. No list is printed from part of the data.
7. If a bike in a rack was scanned or sensed, and its longest stay exceeds the limit, its space is
   on the list.
8. A wide bike doesn't lose its row just because it was once scanned in a space that it was
   covering.
9. No bike is overdue on a sensor that has only flickered through two changes of bike.
10. A new sticker doesn't save a bike that never left, if the scan names the old one.
11. With no `replaces` in the records, each sticker is a bike of its own, and is shown as scanned.
12. If a sensor only flickered while the scans show that a bike went elsewhere and came back, no bike
    is OVERDUE on it until it has read really empty.
13. A wide wreck that's scanned in both its spaces keeps its row while it covers both, whichever scan
    came last.
14. A scan that's sent twice in a row gives the same list as one that's sent once.

## Other rules
- The two servers' APIs are as README.md gives them, and the limit is 28 days by default.
- A sensor alone proves no stay, since it can't tell one bike from the next and may be stuck. The
  shortest stay begins at a scan, so a bike that's first scanned late is only doubtful until the
  limit has passed since that scan.
- A trip that leaves no trace counts as staying.
- A sensor that misses a bike restarts its count, if no round finds the bike meanwhile.
- A wreck beside a bike that may be wide is never OVERDUE while both stand there. It stays doubtful,
  or is CHECK once it has worn a seal for longer than the limit.
- A day is 24 hours, and times are printed in UTC. Stays are rounded outward to the hour, after the
  verdict is made.
- An outage longer than a flicker restarts the shortest stay at the next scan, but not the longest.
  So do flickers that add up to more than one, with no longer occupied reading between them. A
  briefer outage is just a flicker. A seal can change that, as below.
- With no `--at`, the list is made for the sensor server's `recorded_until`, if that's more than a
  flicker ago and at most 15 minutes ago. Otherwise the time after `recorded_until` counts as an
  outage, and the list says so if that's longer than a flicker.
- Another bike's scan in the same space restarts the count, and so does a scan of the bike in a
  space that isn't in the layout. Changes for such a space are ignored.
- A bike is placed where its latest scan was made. Stickers and spaces are compared exactly.
- A scan's `replaces` makes one bike of its sticker and the one that it names, in all of their scans,
  earlier or later and in any space. In these rules, going from one to the other is no change of
  sticker or of bike. It says nothing if it names the scan's own sticker, or one that no scan within
  the history has, so two bikes that both name such a sticker stay two.
- A number names one bike for good. So a scan of the old sticker after it was replaced is the same
  bike's, and a `replaces` that names another bike's sticker by mistake makes one bike of the two.
- A row shows the bike's newest sticker alone. If two replace the same one, that's the one that first
  said so later. A sticker that was replaced is the newest again only if it replaces the newest.
  If it's then replaced by the same one as before, that's a new replacement.
- An empty period isn't real if a bike was scanned there more than a flicker from both its ends. It
  counts as an outage, and so do the others back to the sensor's last occupied reading that was
  longer than a flicker, and on to its next.
- The two servers' clocks may differ by a flicker. A scan that close to an arrival or a departure
  can cast doubt on another bike, but only one from after the sensor came on starts a count.
- Up to three neighboring spaces are one bike if no two hold different scanned bikes, and their
  sensors tripped within 30 seconds, or may have during an outage or before the records begin. So
  are spaces that were both occupied when the bike was marked wide, or was scanned in both within a
  flicker, even if its own sensor was out. Of four such spaces, a scanned bike keeps the one after
  its own.
- A scan in a bike's other space doesn't cut its longest stay if the spaces were one bike at that
  scan, whatever happens there afterward. It still cuts the shortest, once the bike no longer covers
  that space. The rule above is applied to the readings at that scan, give or take a flicker:
  - Only the bike's own marks and double scans count. They may be earlier or later, if neither space
    read really empty in between.
  - A space held the bike that was last scanned in it by then, unless that one had been seen
    elsewhere, or this one was scanned there within a flicker.
  - Of four such spaces, the bike may have covered any three.
- A bike's longest stay is the longest that any space in its row gives it, among those where it was
  the last bike scanned. Its shortest stay and its seal go by the space of its latest scan.
- If a wide bike is within the limit, but a sensor that it reaches has been on for longer with no
  scan there, that space is listed as a `?`.
- If two or three neighboring sensors that tripped together hold different bikes, each is doubtful
  until the other has left or been seen elsewhere, and its count starts at the next scan. A scan one
  space further along isn't elsewhere, since that may be the same bike's far end. A longer
  `--history` can separate two bikes older than the records.
- A bike casts that doubt on both its neighbors if any scan marked it wide, or if it was ever scanned
  in two neighboring, occupied spaces within a flicker, in any rack. They were occupied if, at some
  moment within a flicker of either scan, neither sensor read really empty. Even if they weren't, the
  bike casts doubt on those two spaces.
- A bike that was covering a neighboring space at its scan casts that doubt on a later bike in the
  scanned space, as if its scan had named the other, unless the scanned space has read really empty
  since. That cuts only the shortest stay.
- A sensor is suspect if it's offline or has never reported, read empty at the last scan in its
  space, stayed on while a scanned bike came or left, or flickered 20 times in the last day. Only
  the first of these that applies is listed. One that stayed on proves nothing until it has read
  really empty, or the scans that exposed it have left the history.
- A sensor also counts as having stayed on once the sticker has changed twice, from one scan in its
  space to the next, since the space last read really empty. A change back to an earlier sticker
  counts. A change doesn't if an outage, or flickers that add up to more than one, fell between its
  two scans, or if either scan was made during an outage.
- So it does once any bike was scanned in its space, then elsewhere, then there again, with the same
  exceptions for the two scans in its space. Elsewhere is any space that the bike wasn't covering at
  that scan, by the rule above, even one that later joins its row.
- One unbroken reading shows a stuck sensor if its bike was also scanned in a space outside its row.
  So it does for a space in the row, if the bike wasn't covering that at the scan, and it has read
  really empty since the bike was scanned in both.
- A wide bike's count starts after its last scan in another of its spaces, if that space's sensor is
  stuck, or the space has since had an outage, another wide neighbor or another bike's scan.
- A malformed record, a blank name, seal or `replaces`, or a space that's twice in the layout stops
  the whole list.
- A bike wears a seal from its first scan with that number, until a break, a real empty period, a
  sighting elsewhere or another bike's scan in its space. A later scan with the number starts afresh.
  Those last three are just what cuts the longest stay, so a scan in a space that the bike was
  covering doesn't end the wearing. Numbers are compared exactly, and only among one bike's scans.
- The sealed period runs from the first to the last scan that shows the seal that's worn now, both
  included. In the shortest stay:
  - An outage, or flickers that add up, wholly within the period cuts nothing. Breaks in the reading
    with no longer occupied reading between them count as one, so all of them have to be within it.
  - Any other doubt from an outage, flickers or a wide neighbor that ends within the period cuts only
    at the period's first scan.
  - A doubt that lasts beyond the period cuts as if there were no seal. So does one that's still
    there at the list's time, even if the seal is scanned at that very moment, and a stuck sensor's.
  - The same goes for such doubts in a wide bike's other spaces. If one of those has an outage after
    the period, the count starts after the bike's scans there, even those within the period.
  - A seal lifts no other cut.
- A break is a scan with `seal_broken`, or with another number than the seal that the bike wears. The
  shortest stay begins there at the earliest. If the bike wore a seal, the longest begins no earlier
  than the last scan that showed it intact. A break has no reason of its own in a doubtful row.
- If those two scans were in one space, with no outage or flickers that add up between them, that
  sensor counts as having stayed on, even once the bike has gone.
- A scan with both a seal and `seal_broken` is no second break if it repeats one of the same bike's
  from at most a flicker before, with the same space, the same number and `seal_broken`. It only
  shows the new seal intact. The earlier one may itself be such a repeat.
- A seal that's scanned up to a flicker before the sensor came on can be found broken later, but only
  a scan from after the sensor came on starts the wearing.
- A bike that isn't OVERDUE, but has worn its seal for longer than the limit, is CHECK.
- With `--seal-after DAYS`, a scanned bike that's within the limit, wears no seal and has a longest
  stay of more than DAYS gets a `seal` row. If its other spaces are listed as a `?`, that row names
  only the space of its latest scan, and both rows come before those of the spaces' sensors.
