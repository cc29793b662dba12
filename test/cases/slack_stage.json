{
  "stages": ["in service", "slackened"],
  "modes": 1,
  "segments": 400,
  "dampers": [
    {"name": "VD-40", "coefficient_kn_s_per_m": 40, "stroke_mm": 60, "stock": 2}
  ],
  "cables": [
    {
      "name": "S6",
      "length_m": 112,
      "mass_kg_per_m": 62,
      "tensions_kn": [3400, 340],
      "clamp_positions_m": [3.6],
      "amplitude_mm": 100,
      "required_damping_percent": 0.6
    }
  ]
}
