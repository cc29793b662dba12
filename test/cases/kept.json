{
  "stages": ["in service", "S7 removed"],
  "modes": 2,
  "segments": 400,
  "dampers": [
    {"name": "VD-40", "coefficient_kn_s_per_m": 40, "stroke_mm": 60, "stock": 1},
    {"name": "VD-90", "coefficient_kn_s_per_m": 90, "stroke_mm": 40, "stock": 1}
  ],
  "cables": [
    {
      "name": "S6",
      "length_m": 112,
      "mass_kg_per_m": 62,
      "tensions_kn": [3370, 4240],
      "clamp_positions_m": [2.8, 3.6],
      "amplitude_mm": 98,
      "required_damping_percent": 0.4,
      "fitted": {"damper": "VD-40", "clamp_position_m": 2.8}
    }
  ]
}
