{
  "as_of": "2027-01-08",
  "zones": [{"id": "Z", "ratio": 0.5, "max_given_percent": 30, "max_received_percent": 25}],
  "plots": [
    {"id": "P", "zone": "Z", "land": 1000},
    {"id": "Q", "zone": "Z", "land": 2000},
    {"id": "R", "zone": "Z", "land": 200}
  ],
  "divisions": [
    {"plot": "P", "date": "2015-01-01", "parts": [{"id": "east", "land": 750}, {"id": "west", "land": 250}]}
  ],
  "adjoining": [["east", "Q"], ["west", "Q"], ["Q", "R"]],
  "transfers": [
    {"id": "T1", "date": "2010-01-01", "from": "P", "to": "Q", "floor_area": 50},
    {"id": "T2", "date": "2020-01-01", "from": "east", "to": "Q", "floor_area": 100},
    {"id": "T3", "date": "2020-01-01", "from": "west", "to": "Q", "floor_area": 100},
    {"id": "T4", "date": "2021-01-01", "from": "Q", "to": "R", "floor_area": 40}
  ],
  "applications": [
    {"id": "flats", "plot": "Q", "filed": "2026-03-02", "priority": 1, "floor_area": 1100}
  ]
}
