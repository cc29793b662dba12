{
  "stages": ["S7 removed"],
  "modes": 1,
  "segments": 400,
  "dampers": [
    {"name": "VD-20", "coefficient_kn_s_per_m": 20, "stroke_mm": 60, "stock": 1},
    {"name": "VD-40", "coefficient_kn_s_per_m": 40, "stroke_mm": 60, "stock": 1}
  ],
  "cables": [
    {
      "name": "S6",
      "length_m": 113,
      "mass_kg_per_m": 62,
      "tensions_kn": [4360],
      "clamp_positions_m": [3.6],
      "amplitude_mm": 95,
      "required_damping_percent": 0.3,
      "fitted": {"damper": "VD-40", "clamp_position_m": 3.6}
    },
    {
      "name": "S8",
      "length_m": 139,
      "mass_kg_per_m": 78,
      "tensions_kn": [5620],
      "clamp_positions_m": [4.1],
      "amplitude_mm": 102,
      "required_damping_percent": 0.45
    }
  ]
}
