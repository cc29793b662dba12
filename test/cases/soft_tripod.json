{
  "stages": ["in service", "S7 removed"],
  "modes": 2,
  "segments": 400,
  "dampers": [
    {"name": "VD-40", "coefficient_kn_s_per_m": 40, "stroke_mm": 60, "stock": 1},
    {"name": "VD-120", "coefficient_kn_s_per_m": 120, "stroke_mm": 40, "stock": 1}
  ],
  "supports": [
    {"name": "tripod", "stiffness_kn_per_m": 1200}
  ],
  "cables": [
    {
      "name": "S6",
      "length_m": 109,
      "mass_kg_per_m": 60,
      "tensions_kn": [3250, 4350],
      "clamp_positions_m": [3.6],
      "clamp_supports": ["tripod"],
      "amplitude_mm": 55,
      "required_damping_percent": 0.6
    }
  ]
}
