# Notes

## Open questions about the spec
- **What do the two servers look like?** SPEC.md gives no API, so README.md defines one.
- **What's the limit?** SPEC.md gives none. It's 28 days unless `--limit` says otherwise.
- **May a sensor alone prove a stay?** Here it may not, since it can't tell one bike from the next
  and may be stuck. The shortest stay begins at a scan, so a bike that's first scanned late is only
  doubtful until the limit has passed since that scan.

## Rules that must always hold
1. A bike is listed as overdue only when its shortest possible stay exceeds the limit.
2. A sighting elsewhere or a real empty period restarts the count.
3. A commuter is never called overdue because an outage, a faulty sensor or a wide neighbor hid
   their trips.
4. A brief flicker doesn't save a bike that never left.
5. Each bike appears once, even when it covers two spaces.
6. No list is printed from part of the data.
