{
  "as_of": "2027-01-08",
  "zones": [{"id": "Z", "ratio": 0.5}],
  "plots": [{"id": "P", "zone": "Z", "land": 2000}],
  "buildings": [
    {"id": "house", "plot": "P", "floor_area": 300},
    {"id": "barn", "plot": "P", "floor_area": 100},
    {"id": "flats", "plot": "P", "floor_area": 600, "date": "2025-01-01", "demolished": "2028-01-01", "replaces": ["house", "barn"]},
    {"id": "villa", "plot": "P", "floor_area": 350, "date": "2028-01-01", "replaces": ["house"]}
  ],
  "applications": [
    {"id": "stable", "plot": "P", "filed": "2026-03-02", "priority": 1, "floor_area": 100, "replaces": ["barn"]},
    {"id": "school", "plot": "P", "filed": "2026-03-02", "priority": 1, "floor_area": 550, "minimum": 300}
  ]
}
