{"name": "Voyage 12", "items": [
  {"name": "Crew and stores", "kind": "other", "weight": 29.5, "vcg": 9.5, "lcg": 12},
  {"name": "Containers, holds", "kind": "cargo", "weight": 2500, "vcg": 5.1, "lcg": 53},
  {"name": "Containers, deck", "kind": "cargo", "weight": 1000, "vcg": 11.6, "lcg": 51}
], "tanks": [
  {"tank": "DB 1", "percent": 100},
  {"tank": "DB 2", "percent": 100},
  {"tank": "Fuel oil", "percent": 55},
  {"tank": "Fresh water", "percent": 50}
]}
