{"items": [
  {"sticker": "NL-1001", "space": "A1", "at": "2027-01-21T09:00:00Z"},
  {"sticker": "NL-1006", "space": "A2", "at": "2027-01-21T09:00:00Z"},
  {"sticker": "NL-1003", "space": "B1", "at": "2027-01-21T09:00:00Z", "seal": "S9"},
  {"sticker": "NL-1002", "space": "A3", "at": "2027-01-30T09:00:00Z", "wide": true, "seal": "S7"},
  {"sticker": "NL-1004", "space": "B2", "at": "2027-01-30T09:00:00Z"},
  {"sticker": "NL-1003", "space": "B1", "at": "2027-02-21T09:00:00Z"},
  {"sticker": "NL-1005", "space": "B4", "at": "2027-02-21T09:00:00Z"},
  {"sticker": "NL-1004", "space": "B2", "at": "2027-02-26T09:00:00Z"},
  {"sticker": "NL-1006", "space": "A2", "at": "2027-03-01T09:00:00Z"}
]}
