{
  "stages": ["S7 removed"],
  "modes": 1,
  "segments": 400,
  "dampers": [
    {"name": "VD-40", "coefficient_kn_s_per_m": 40, "stroke_mm": 60, "stock": 1, "max_force_kn": 2.6}
  ],
  "cables": [
    {
      "name": "S6",
      "length_m": 112,
      "mass_kg_per_m": 62,
      "tensions_kn": [4300],
      "clamp_positions_m": [2.8, 3.6],
      "amplitude_mm": 100,
      "required_damping_percent": 0.3,
      "fitted": {"damper": "VD-40", "clamp_position_m": 3.6}
    }
  ]
}
