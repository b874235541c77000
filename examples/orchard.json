{
  "as_of": "2027-01-08",
  "zones": [{"id": "W2", "ratio": 0.5, "max_received_percent": 25}],
  "plots": [
    {"id": "orchard", "zone": "W2", "land": 3000},
    {"id": "meadow", "zone": "W2", "land": 1200}
  ],
  "divisions": [
    {"plot": "orchard", "date": "2015-06-01", "parts": [
      {"id": "farm", "land": 1000}, {"id": "east", "land": 1000}, {"id": "west", "land": 1000}
    ]}
  ],
  "adjoining": [["farm", "east"], ["farm", "west"], ["west", "meadow"]],
  "buildings": [
    {"id": "farmhouse", "plot": "farm", "floor_area": 1100},
    {"id": "cottage", "plot": "meadow", "floor_area": 250}
  ],
  "transfers": [
    {"id": "T1", "date": "2021-03-15", "from": "meadow", "to": "west", "floor_area": 200},
    {"id": "T2", "date": "2022-09-01", "from": "meadow", "to": "east", "floor_area": 100}
  ],
  "applications": [
    {"id": "villa", "plot": "east", "filed": "2026-02-10", "priority": 2, "floor_area": 400},
    {"id": "flats", "plot": "west", "filed": "2026-04-20", "priority": 1, "floor_area": 375},
    {"id": "studio", "plot": "east", "filed": "2026-08-03", "priority": 3, "floor_area": 180, "minimum": 120}
  ]
}
