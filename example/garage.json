{
  "recorded_until": "2027-03-01T09:00:00Z",
  "aisles": [
    {"name": "A", "racks": [["A1", "A2"], ["A3", "A4"]]},
    {"name": "B", "racks": [["B1", "B2", "B3", "B4"]]}
  ]
}
