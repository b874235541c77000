{
  "as_of": "2027-01-08",
  "zones": [{"id": "Z", "ratio": 0.3335}],
  "plots": [{"id": "P", "zone": "Z", "land": 299.9}],
  "divisions": [
    {"plot": "P", "date": "2015-01-01", "parts": [{"id": "a", "land": 100}, {"id": "b", "land": 100}, {"id": "c", "land": 99.9}]}
  ],
  "applications": [
    {"id": "low", "plot": "a", "filed": "2001-01-01", "priority": 2, "floor_area": 5},
    {"id": "zinc", "plot": "a", "filed": "2026-03-02", "priority": 1, "floor_area": 20, "minimum": 3},
    {"id": "alder", "plot": "a", "filed": "2026-03-02", "priority": 1, "floor_area": 20, "minimum": 3},
    {"id": "early", "plot": "a", "filed": "2025-01-01", "priority": 1, "floor_area": 30},
    {"id": "big", "plot": "b", "filed": "2026-03-02", "priority": -1, "floor_area": 33.36}
  ]
}
