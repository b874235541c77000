{
  "as_of": "2027-01-08",
  "zones": [{"id": "Z", "ratio": 0.5}, {"id": "core", "ratio": 2, "same_zone_only": true}],
  "plots": [
    {"id": "P", "zone": "Z", "land": 1000},
    {"id": "Q", "zone": "Z", "land": 1000},
    {"id": "C", "zone": "core", "land": 100}
  ],
  "divisions": [
    {"plot": "P", "date": "2015-01-01", "parts": [{"id": "east", "land": 500}, {"id": "west", "land": 500}]},
    {"plot": "Q", "date": "2027-01-09", "parts": [{"id": "north", "land": 500}, {"id": "south", "land": 500}]}
  ],
  "adjoining": [["east", "north"], ["east", "C"]],
  "transfers": [
    {"id": "T1", "date": "2014-12-31", "from": "Q", "to": "east", "floor_area": 10},
    {"id": "T2", "date": "2015-01-01", "from": "Q", "to": "P", "floor_area": 10},
    {"id": "T3", "date": "2015-01-01", "from": "Q", "to": "west", "floor_area": 10},
    {"id": "T4", "date": "2016-01-01", "from": "C", "to": "east", "floor_area": 10},
    {"id": "T5", "date": "2027-01-09", "from": "north", "to": "east", "floor_area": 10},
    {"id": "T6", "date": "2027-01-08", "from": "Q", "to": "east", "floor_area": 10}
  ],
  "applications": [
    {"id": "hall", "plot": "P", "filed": "2026-03-02", "priority": 1, "floor_area": 10},
    {"id": "shed", "plot": "north", "filed": "2026-03-02", "priority": 1, "floor_area": 10},
    {"id": "loft", "plot": "east", "filed": "2027-01-09", "priority": 1, "floor_area": 260},
    {"id": "villa", "plot": "east", "filed": "2027-01-08", "priority": 2, "floor_area": 260}
  ]
}
