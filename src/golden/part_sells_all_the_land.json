{
  "as_of": "2027-01-08",
  "zones": [{"id": "Z", "ratio": 0.5}],
  "plots": [{"id": "P", "zone": "Z", "land": 2000}, {"id": "N", "zone": "Z", "land": 2000}],
  "divisions": [
    {"plot": "P", "date": "2015-01-01", "parts": [{"id": "east", "land": 1000}, {"id": "west", "land": 1000}]}
  ],
  "adjoining": [["east", "N"], ["west", "N"]],
  "transfers": [
    {"id": "T1", "date": "2010-01-01", "from": "N", "to": "P", "floor_area": 1000},
    {"id": "T2", "date": "2020-01-01", "from": "east", "to": "N", "floor_area": 1000},
    {"id": "T3", "date": "2021-01-01", "from": "west", "to": "N", "floor_area": 100}
  ],
  "applications": [
    {"id": "flats", "plot": "west", "filed": "2026-03-02", "priority": 1, "floor_area": 1000}
  ]
}
