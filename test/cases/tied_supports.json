{
  "stages": ["S7 removed"],
  "modes": 1,
  "segments": 400,
  "dampers": [
    {"name": "VD-120", "coefficient_kn_s_per_m": 120, "stroke_mm": 40, "stock": 2}
  ],
  "supports": [
    {"name": "strut", "stiffness_kn_per_m": 20000},
    {"name": "prop", "stiffness_kn_per_m": 20000, "max_force_kn": 50},
    {"name": "tripod", "stiffness_kn_per_m": 1000}
  ],
  "cables": [
    {
      "name": "S6",
      "length_m": 112,
      "mass_kg_per_m": 59,
      "tensions_kn": [4300],
      "clamp_positions_m": [2.8, 2.8, 3.6],
      "clamp_supports": ["prop", "strut", "tripod"],
      "amplitude_mm": 65,
      "required_damping_percent": 0.4
    },
    {
      "name": "S8",
      "length_m": 138,
      "mass_kg_per_m": 76,
      "tensions_kn": [5700],
      "clamp_positions_m": [3.3],
      "amplitude_mm": 65,
      "required_damping_percent": 0.4
    }
  ]
}
