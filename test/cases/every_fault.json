{
  "stages": ["S7 removed"],
  "modes": 2,
  "segments": 400,
  "dampers": [
    {"name": "VD-90", "coefficient_kn_s_per_m": 90, "stroke_mm": 12, "stock": 1, "max_force_kn": 6}
  ],
  "supports": [
    {"name": "strut", "stiffness_kn_per_m": 20000, "max_force_kn": 4},
    {"name": "tripod", "stiffness_kn_per_m": 5000, "max_force_kn": 7}
  ],
  "cables": [
    {
      "name": "S6",
      "length_m": 114,
      "mass_kg_per_m": 60,
      "tensions_kn": [4200],
      "clamp_positions_m": [2.8, 3.6],
      "clamp_supports": ["strut", "tripod"],
      "amplitude_mm": 55,
      "required_damping_percent": 0.95
    }
  ]
}
