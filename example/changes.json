{"items": [
  {"space": "A1", "at": "2026-11-01T00:00:00Z", "state": "empty"},
  {"space": "A1", "at": "2027-01-20T09:00:00Z", "state": "occupied"},
  {"space": "A1", "at": "2027-02-10T14:00:00Z", "state": "empty"},
  {"space": "A1", "at": "2027-02-10T14:00:20Z", "state": "occupied"},
  {"space": "A2", "at": "2026-11-01T00:00:00Z", "state": "empty"},
  {"space": "A2", "at": "2027-01-21T08:00:00Z", "state": "occupied"},
  {"space": "A2", "at": "2027-01-21T18:00:00Z", "state": "empty"},
  {"space": "A2", "at": "2027-03-01T08:00:00Z", "state": "occupied"},
  {"space": "A3", "at": "2026-11-01T00:00:00Z", "state": "empty"},
  {"space": "A3", "at": "2027-01-29T17:00:00Z", "state": "occupied"},
  {"space": "A4", "at": "2026-11-01T00:00:00Z", "state": "empty"},
  {"space": "A4", "at": "2027-01-29T17:00:05Z", "state": "occupied"},
  {"space": "B1", "at": "2026-11-01T00:00:00Z", "state": "empty"},
  {"space": "B1", "at": "2027-01-15T08:00:00Z", "state": "occupied"},
  {"space": "B1", "at": "2027-02-18T10:00:00Z", "state": "offline"},
  {"space": "B1", "at": "2027-02-18T12:00:00Z", "state": "occupied"},
  {"space": "B2", "at": "2026-11-01T00:00:00Z", "state": "empty"},
  {"space": "B2", "at": "2027-01-25T05:00:00Z", "state": "occupied"},
  {"space": "B2", "at": "2027-02-24T10:00:00Z", "state": "offline"},
  {"space": "B2", "at": "2027-02-24T11:00:00Z", "state": "occupied"},
  {"space": "B3", "at": "2026-11-01T00:00:00Z", "state": "empty"},
  {"space": "B3", "at": "2027-02-27T14:10:00Z", "state": "offline"},
  {"space": "B4", "at": "2026-11-01T00:00:00Z", "state": "empty"},
  {"space": "B4", "at": "2027-02-19T09:00:00Z", "state": "occupied"}
]}
