{
  "as_of": "2027-01-08",
  "zones": [{"id": "Z", "ratio": 0.5}],
  "plots": [{"id": "P", "zone": "Z", "land": 1000}, {"id": "Q", "zone": "Z", "land": 1000}],
  "adjoining": [["P", "Q"]],
  "buildings": [{"id": "house", "plot": "P", "floor_area": 400}],
  "transfers": [{"id": "T1", "date": "2020-01-01", "from": "Q", "to": "P", "floor_area": 200}],
  "applications": [
    {"id": "flats", "plot": "P", "filed": "2026-03-02", "priority": 1, "floor_area": 600, "replaces": ["house"]},
    {"id": "garage", "plot": "P", "filed": "2026-03-02", "priority": 2, "floor_area": 150}
  ]
}
