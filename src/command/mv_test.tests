// MV Test, the small ship that these tests load, and some conditions for it.

const ship_and_tanks = """
  "ship": \{"name": "MV Test", "lbp": 80,
    "lightship": \{"weight": 1000, "vcg": 5, "lcg": 38},
    "hydrostatics": [
      \{"displacement": 1000, "draft": 2, "km": 8, "lcb": 41, "lcf": 40, "mct": 50},
      \{"displacement": 2000, "draft": 3, "km": 7, "lcb": 41, "lcf": 40, "mct": 50},
      \{"displacement": 3000, "draft": 4, "km": 6, "lcb": 41, "lcf": 40, "mct": 50}]},
  "tanks": [
    \{"name": "DB 1", "kind": "ballast", "capacity": 200, "density": 1, "levels": [
      \{"percent": 0, "vcg": 0, "lcg": 40, "inertia": 0},
      \{"percent": 50, "vcg": 0.5, "lcg": 40, "inertia": 800},
      \{"percent": 100, "vcg": 1, "lcg": 40, "inertia": 0}]},
    \{"name": "Fuel", "kind": "fuel", "capacity": 100, "density": 0.9, "levels": [
      \{"percent": 0, "vcg": 0, "lcg": 20, "inertia": 0},
      \{"percent": 50, "vcg": 0.5, "lcg": 20, "inertia": 100},
      \{"percent": 100, "vcg": 1, "lcg": 20, "inertia": 0}]}]
  """

pub fn booklet_of(conditions: [Text]) -> Text {
  limits = `"limits": [{"field": "trim", "name": "aft", "min": 0.5, "max": 0.828}]`
  "\{{ship_and_tanks}, {limits}, \"conditions\": [{conditions.join(", ")}]}"
}

pub const machinery_load = """
  \{"name": "Machinery", "items": [\{"name": "Press", "kind": "cargo", "weight": 800, "lcg": 42}],
   "tanks": [\{"tank": "DB 1", "percent": 100}]}
  """

pub const ballast_load = """
  \{"name": "Ballast", "items": [],
   "tanks": [\{"tank": "DB 1", "percent": 100}, \{"tank": "Fuel", "percent": 100}]}
  """

pub const coils_load = """
  \{"name": "Coils",
   "items": [\{"name": "Coils", "kind": "cargo", "weight": 850, "vcg": 1.5, "lcg": 42}],
   "tanks": [\{"tank": "DB 1", "percent": 50}, \{"tank": "Fuel", "percent": 100}]}
  """

pub const timber_load = """
  \{"name": "Timber",
   "items": [\{"name": "Timber", "kind": "cargo", "weight": 900, "vcg": 7, "lcg": 42}],
   "tanks": [\{"tank": "DB 1", "percent": 100}, \{"tank": "Fuel", "percent": 50}]}
  """

pub const voyage_12 = """
  \{"name": "Voyage 12", "items": [
    \{"name": "Logs", "kind": "cargo", "weight": 600, "vcg": 6, "lcg": 43},
    \{"name": "Deck logs", "kind": "cargo", "weight": 250, "vcg": 9.5, "lcg": 40},
    \{"name": "Stores", "kind": "other", "weight": 10.5, "vcg": 8, "lcg": 10}],
   "tanks": [\{"tank": "Fuel", "percent": 100}, \{"tank": "DB 1", "percent": 50}]}
  """

pub fn condition(name: Str, items: Str, fillings: Str = "") -> Text {
  "\{\"name\": \"{name}\", \"items\": [{items}], \"tanks\": [{fillings}]}"
}

pub fn timber_with(name: Str, fillings: Str) -> Text {
  timber = `{"name": "Timber", "kind": "cargo", "weight": 900, "vcg": 7, "lcg": 42}`
  condition(name, timber, fillings)
}
