{
  "stages": ["S7 removed"],
  "modes": 1,
  "segments": 400,
  "dampers": [
    {"name": "VD-20", "coefficient_kn_s_per_m": 20, "stroke_mm": 100, "stock": 1},
    {"name": "VD-40", "coefficient_kn_s_per_m": 40, "stroke_mm": 100, "stock": 1},
    {"name": "VD-60", "coefficient_kn_s_per_m": 60, "stroke_mm": 100, "stock": 1}
  ],
  "supports": [
    {"name": "tripod", "stiffness_kn_per_m": 500, "max_force_kn": 10}
  ],
  "cables": [
    {
      "name": "S6",
      "length_m": 111,
      "mass_kg_per_m": 62,
      "tensions_kn": [4390],
      "clamp_positions_m": [3.6],
      "amplitude_mm": 106,
      "required_damping_percent": 1e-09
    },
    {
      "name": "S9",
      "length_m": 100,
      "mass_kg_per_m": 50,
      "tensions_kn": [245.25],
      "clamp_positions_m": [1.8],
      "amplitude_mm": 103,
      "required_damping_percent": 0.5,
      "clamp_supports": ["rigid"]
    }
  ]
}
