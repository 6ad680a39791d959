{
  "ship": {
    "name": "MV Example",
    "lbp": 96,
    "lightship": {"weight": 1900, "vcg": 6.9, "lcg": 42.5},
    "hydrostatics": [
      {"displacement": 1800, "draft": 1.75, "km": 11.6, "lcb": 49.6, "lcf": 49.4, "mct": 72},
      {"displacement": 2600, "draft": 2.46, "km": 9.1, "lcb": 49.5, "lcf": 49.2, "mct": 76},
      {"displacement": 3400, "draft": 3.15, "km": 7.92, "lcb": 49.4, "lcf": 48.9, "mct": 80},
      {"displacement": 4200, "draft": 3.82, "km": 7.25, "lcb": 49.3, "lcf": 48.5, "mct": 84},
      {"displacement": 5000, "draft": 4.47, "km": 6.88, "lcb": 49.1, "lcf": 47.9, "mct": 89},
      {"displacement": 5800, "draft": 5.1, "km": 6.69, "lcb": 48.9, "lcf": 47.2, "mct": 95},
      {"displacement": 6600, "draft": 5.71, "km": 6.63, "lcb": 48.6, "lcf": 46.4, "mct": 102},
      {"displacement": 7400, "draft": 6.3, "km": 6.66, "lcb": 48.3, "lcf": 45.8, "mct": 108}
    ]
  },
  "limits": [
    {"field": "trim", "name": "aft", "min": 0, "max": 1.5},
    {"field": "gm_corrected", "name": "comfort", "min": 0.5, "max": 2}
  ],
  "tanks": [
    {"name": "Fore peak", "kind": "ballast", "capacity": 160, "density": 1.025, "levels": [
      {"percent": 0, "vcg": 0, "lcg": 91.5, "inertia": 0},
      {"percent": 30, "vcg": 1.7, "lcg": 92, "inertia": 45},
      {"percent": 70, "vcg": 3.3, "lcg": 92.3, "inertia": 130},
      {"percent": 100, "vcg": 4.3, "lcg": 92.5, "inertia": 0}
    ]},
    {"name": "DB 1", "kind": "ballast", "capacity": 420, "density": 1.025, "levels": [
      {"percent": 0, "vcg": 0, "lcg": 69, "inertia": 0},
      {"percent": 20, "vcg": 0.12, "lcg": 69.4, "inertia": 1150},
      {"percent": 80, "vcg": 0.47, "lcg": 70, "inertia": 1480},
      {"percent": 100, "vcg": 0.58, "lcg": 70.1, "inertia": 0}
    ]},
    {"name": "DB 2", "kind": "ballast", "capacity": 480, "density": 1.025, "levels": [
      {"percent": 0, "vcg": 0, "lcg": 38, "inertia": 0},
      {"percent": 20, "vcg": 0.11, "lcg": 38, "inertia": 1720},
      {"percent": 80, "vcg": 0.45, "lcg": 37.8, "inertia": 2050},
      {"percent": 100, "vcg": 0.56, "lcg": 37.8, "inertia": 0}
    ]},
    {"name": "Aft peak", "kind": "ballast", "capacity": 110, "density": 1.025, "levels": [
      {"percent": 0, "vcg": 4.2, "lcg": 3, "inertia": 0},
      {"percent": 40, "vcg": 5.1, "lcg": 2.4, "inertia": 150},
      {"percent": 80, "vcg": 5.7, "lcg": 2.1, "inertia": 310},
      {"percent": 100, "vcg": 6, "lcg": 2, "inertia": 0}
    ]},
    {"name": "Fuel oil", "kind": "fuel", "capacity": 260, "density": 0.95, "levels": [
      {"percent": 0, "vcg": 0, "lcg": 19, "inertia": 0},
      {"percent": 25, "vcg": 0.7, "lcg": 19, "inertia": 140},
      {"percent": 75, "vcg": 2, "lcg": 18.8, "inertia": 190},
      {"percent": 100, "vcg": 2.6, "lcg": 18.7, "inertia": 0}
    ]},
    {"name": "Fresh water", "kind": "other", "capacity": 60, "density": 1, "levels": [
      {"percent": 0, "vcg": 5, "lcg": 7, "inertia": 0},
      {"percent": 50, "vcg": 5.8, "lcg": 7, "inertia": 35},
      {"percent": 100, "vcg": 6.6, "lcg": 7, "inertia": 0}
    ]}
  ],
  "conditions": [
    {"name": "Ballast departure", "items": [
      {"name": "Crew and stores", "kind": "other", "weight": 35, "vcg": 9.5, "lcg": 12}
    ], "tanks": [
      {"tank": "Fore peak", "percent": 100},
      {"tank": "DB 1", "percent": 100},
      {"tank": "DB 2", "percent": 100},
      {"tank": "Fuel oil", "percent": 98},
      {"tank": "Fresh water", "percent": 100}
    ]},
    {"name": "Ballast arrival", "items": [
      {"name": "Crew and stores", "kind": "other", "weight": 35, "vcg": 9.5, "lcg": 12}
    ], "tanks": [
      {"tank": "Fore peak", "percent": 100},
      {"tank": "DB 1", "percent": 100},
      {"tank": "DB 2", "percent": 100},
      {"tank": "Aft peak", "percent": 60},
      {"tank": "Fuel oil", "percent": 10},
      {"tank": "Fresh water", "percent": 10}
    ]},
    {"name": "Grain departure", "items": [
      {"name": "Crew and stores", "kind": "other", "weight": 35, "vcg": 9.5, "lcg": 12},
      {"name": "Grain, hold 1", "kind": "cargo", "weight": 2150, "vcg": 5.3, "lcg": 69},
      {"name": "Grain, hold 2", "kind": "cargo", "weight": 2350, "vcg": 5.2, "lcg": 38.5}
    ], "tanks": [
      {"tank": "Fuel oil", "percent": 98},
      {"tank": "Fresh water", "percent": 100}
    ]},
    {"name": "Grain arrival", "items": [
      {"name": "Crew and stores", "kind": "other", "weight": 35, "vcg": 9.5, "lcg": 12},
      {"name": "Grain, hold 1", "kind": "cargo", "weight": 2150, "vcg": 5.3, "lcg": 69},
      {"name": "Grain, hold 2", "kind": "cargo", "weight": 2350, "vcg": 5.2, "lcg": 38.5}
    ], "tanks": [
      {"tank": "Fuel oil", "percent": 10},
      {"tank": "Fresh water", "percent": 10}
    ]},
    {"name": "Containers departure", "items": [
      {"name": "Crew and stores", "kind": "other", "weight": 35, "vcg": 9.5, "lcg": 12},
      {"name": "Containers, holds", "kind": "cargo", "weight": 2300, "vcg": 5.1, "lcg": 53},
      {"name": "Containers, deck", "kind": "cargo", "weight": 950, "vcg": 11.6, "lcg": 51}
    ], "tanks": [
      {"tank": "DB 1", "percent": 100},
      {"tank": "DB 2", "percent": 100},
      {"tank": "Fuel oil", "percent": 98},
      {"tank": "Fresh water", "percent": 100}
    ]},
    {"name": "Containers, ballast exchange", "items": [
      {"name": "Crew and stores", "kind": "other", "weight": 35, "vcg": 9.5, "lcg": 12},
      {"name": "Containers, holds", "kind": "cargo", "weight": 2300, "vcg": 5.1, "lcg": 53},
      {"name": "Containers, deck", "kind": "cargo", "weight": 950, "vcg": 11.6, "lcg": 51}
    ], "tanks": [
      {"tank": "DB 1", "percent": 100},
      {"tank": "DB 2", "percent": 15},
      {"tank": "Fuel oil", "percent": 55},
      {"tank": "Fresh water", "percent": 50}
    ]},
    {"name": "Steel coils", "items": [
      {"name": "Crew and stores", "kind": "other", "weight": 35, "vcg": 9.5, "lcg": 12},
      {"name": "Coils", "kind": "cargo", "weight": 4300, "vcg": 2.1, "lcg": 52.5}
    ], "tanks": [
      {"tank": "Fuel oil", "percent": 98},
      {"tank": "Fresh water", "percent": 100}
    ]},
    {"name": "Project cargo", "items": [
      {"name": "Crew and stores", "kind": "other", "weight": 35, "vcg": 9.5, "lcg": 12},
      {"name": "Transformers", "kind": "cargo", "weight": 900, "lcg": 52}
    ], "tanks": [
      {"tank": "Fore peak", "percent": 100},
      {"tank": "DB 1", "percent": 100},
      {"tank": "DB 2", "percent": 100},
      {"tank": "Fuel oil", "percent": 98},
      {"tank": "Fresh water", "percent": 100}
    ]}
  ]
}
