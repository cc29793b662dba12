{
  "stages": ["S7 removed"],
  "modes": 1,
  "segments": 400,
  "dampers": [
    {"name": "VD-40", "coefficient_kn_s_per_m": 40, "stroke_mm": 100, "stock": 2},
    {"name": "VD-90", "coefficient_kn_s_per_m": 90, "stroke_mm": 100, "stock": 1}
  ],
  "cables": [
    {
      "name": "S6",
      "length_m": 111,
      "mass_kg_per_m": 62,
      "tensions_kn": [3490],
      "clamp_positions_m": [1.2, 4.5],
      "amplitude_mm": 106,
      "required_damping_percent": 0.2,
      "fitted": {"damper": "VD-90", "clamp_position_m": 1.2}
    },
    {
      "name": "S8",
      "length_m": 141,
      "mass_kg_per_m": 78,
      "tensions_kn": [4500],
      "clamp_positions_m": [4.1],
      "amplitude_mm": 100,
      "required_damping_percent": 0.5
    }
  ]
}
