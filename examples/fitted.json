{
  "stages": ["in service", "S7 slackened", "S7 removed", "new S7 stressed"],
  "modes": 3,
  "dampers": [
    {"name": "VD-40", "coefficient_kn_s_per_m": 40, "stroke_mm": 60, "stock": 2},
    {"name": "VD-90", "coefficient_kn_s_per_m": 90, "stroke_mm": 40, "stock": 1},
    {"name": "VD-250", "coefficient_kn_s_per_m": 250, "stroke_mm": 20, "stock": 1}
  ],
  "cables": [
    {
      "name": "S6",
      "length_m": 112,
      "mass_kg_per_m": 62,
      "tensions_kn": [3450, 3900, 4380, 3400],
      "clamp_positions_m": [2, 2.8, 3.6],
      "amplitude_mm": 100,
      "required_damping_percent": 0.6,
      "fitted": {"damper": "VD-40", "clamp_position_m": 3.6}
    },
    {
      "name": "S8",
      "length_m": 141,
      "mass_kg_per_m": 78,
      "tensions_kn": [4470, 5120, 5710, 4430],
      "clamp_positions_m": [2.5, 3.3, 4.1],
      "amplitude_mm": 100,
      "required_damping_percent": 0.9,
      "fitted": {"damper": "VD-90", "clamp_position_m": 4.1}
    }
  ]
}
