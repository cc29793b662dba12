{
  "stages": ["before", "during"],
  "modes": 2,
  "segments": 40,
  "dampers": [{"name": "D100", "coefficient_kn_s_per_m": 100, "stroke_mm": 50, "stock": 1}],
  "cables": [{
    "name": "C1",
    "length_m": 100,
    "mass_kg_per_m": 50,
    "tensions_kn": [2000, 3125],
    "clamp_positions_m": [1, 3],
    "amplitude_mm": 100,
    "required_damping_percent": 1
  }]
}
