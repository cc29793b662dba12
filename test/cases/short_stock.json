{
  "stages": ["S7 removed"],
  "modes": 1,
  "segments": 400,
  "dampers": [
    {"name": "VD-120", "coefficient_kn_s_per_m": 120, "stroke_mm": 40, "stock": 1}
  ],
  "supports": [
    {"name": "strut", "stiffness_kn_per_m": 20000, "max_force_kn": 2},
    {"name": "tripod", "stiffness_kn_per_m": 4000, "max_force_kn": 20}
  ],
  "cables": [
    {
      "name": "S6",
      "length_m": 115,
      "mass_kg_per_m": 64,
      "tensions_kn": [4250],
      "clamp_positions_m": [3.6, 3.6],
      "clamp_supports": ["strut", "tripod"],
      "amplitude_mm": 55,
      "required_damping_percent": 0.5
    },
    {
      "name": "S8",
      "length_m": 140,
      "mass_kg_per_m": 75,
      "tensions_kn": [5600],
      "clamp_positions_m": [4.1, 3.3],
      "clamp_supports": ["tripod", "rigid"],
      "amplitude_mm": 55,
      "required_damping_percent": 0.7
    }
  ]
}
