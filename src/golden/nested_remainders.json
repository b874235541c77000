{
  "as_of": "2027-01-08",
  "zones": [{"id": "Z", "ratio": 0.5}],
  "plots": [{"id": "P", "zone": "Z", "land": 1000}, {"id": "N", "zone": "Z", "land": 1000}],
  "divisions": [
    {"plot": "P", "date": "2010-01-01", "parts": [{"id": "farm", "land": 400}, {"id": "east", "land": 300}, {"id": "west", "land": 300}]},
    {"plot": "east", "date": "2021-01-01", "parts": [{"id": "e1", "land": 150}, {"id": "e2", "land": 150}]}
  ],
  "adjoining": [["farm", "N"]],
  "buildings": [{"id": "house", "plot": "farm", "floor_area": 560}],
  "transfers": [
    {"id": "T1", "date": "2000-01-01", "from": "N", "to": "P", "floor_area": 100},
    {"id": "T2", "date": "2020-01-01", "from": "N", "to": "farm", "floor_area": 80}
  ],
  "applications": [
    {"id": "villa", "plot": "e1", "filed": "2026-03-02", "priority": 1, "floor_area": 90},
    {"id": "flats", "plot": "west", "filed": "2026-03-02", "priority": 2, "floor_area": 100, "minimum": 20}
  ]
}
