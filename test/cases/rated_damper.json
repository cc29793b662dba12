{
  "stages": ["S7 removed"],
  "modes": 2,
  "segments": 400,
  "dampers": [
    {"name": "VD-40", "coefficient_kn_s_per_m": 40, "stroke_mm": 60, "stock": 1, "max_force_kn": 10},
    {"name": "VD-90", "coefficient_kn_s_per_m": 90, "stroke_mm": 40, "stock": 1, "max_force_kn": 8}
  ],
  "cables": [
    {
      "name": "S6",
      "length_m": 112,
      "mass_kg_per_m": 60,
      "tensions_kn": [4200],
      "clamp_positions_m": [3.6],
      "amplitude_mm": 60,
      "required_damping_percent": 0.6
    }
  ]
}
