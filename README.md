# Bikes That Never Left

Joins a station garage's rack sensors to the attendants' sticker scans, to find the bikes that have
stood there beyond the time limit.
