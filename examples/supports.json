{
  "stages": ["in service", "S7 slackened", "S7 removed", "new S7 stressed"],
  "modes": 3,
  "dampers": [
    {"name": "VD-40", "coefficient_kn_s_per_m": 40, "stroke_mm": 60, "stock": 2, "max_force_kn": 25},
    {"name": "VD-90", "coefficient_kn_s_per_m": 90, "stroke_mm": 40, "stock": 1},
    {"name": "VD-250", "coefficient_kn_s_per_m": 250, "stroke_mm": 20, "stock": 1}
  ],
  "supports": [
    {"name": "tripod", "stiffness_kn_per_m": 2000, "max_force_kn": 20},
    {"name": "frame", "stiffness_kn_per_m": 20000, "max_force_kn": 40}
  ],
  "cables": [
    {
      "name": "S6",
      "length_m": 112,
      "mass_kg_per_m": 62,
      "tensions_kn": [3400, 3850, 4300, 3350],
      "clamp_positions_m": [2, 2.8, 3.6],
      "clamp_supports": ["rigid", "tripod", "tripod"],
      "amplitude_mm": 100,
      "required_damping_percent": 0.6
    },
    {
      "name": "S8",
      "length_m": 141,
      "mass_kg_per_m": 78,
      "tensions_kn": [4500, 5050, 5600, 4450],
      "clamp_positions_m": [2.5, 4.1, 4.1],
      "clamp_supports": ["rigid", "tripod", "frame"],
      "amplitude_mm": 100,
      "required_damping_percent": 0.9
    }
  ]
}
