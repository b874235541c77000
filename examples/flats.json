{
  "as_of": "2027-01-08",
  "zones": [{"id": "W2", "ratio": 0.5}],
  "plots": [{"id": "P", "zone": "W2", "land": 1000}],
  "buildings": [{"id": "house", "plot": "P", "floor_area": 400}],
  "applications": [
    {"id": "flats", "plot": "P", "filed": "2026-03-02", "priority": 1, "floor_area": 450, "replaces": ["house"]},
    {"id": "garage", "plot": "P", "filed": "2026-05-11", "priority": 2, "floor_area": 60}
  ]
}
