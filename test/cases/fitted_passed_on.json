{
  "stages": ["in service", "S7 removed"],
  "modes": 1,
  "segments": 400,
  "dampers": [
    {"name": "VD-40", "coefficient_kn_s_per_m": 40, "stroke_mm": 16, "stock": 1},
    {"name": "VD-90", "coefficient_kn_s_per_m": 90, "stroke_mm": 40, "stock": 1}
  ],
  "supports": [
    {"name": "tripod", "stiffness_kn_per_m": 2000, "max_force_kn": 12},
    {"name": "frame", "stiffness_kn_per_m": 9000}
  ],
  "cables": [
    {
      "name": "S6",
      "length_m": 113,
      "mass_kg_per_m": 62,
      "tensions_kn": [3340, 4320],
      "clamp_positions_m": [2.8, 3.6],
      "amplitude_mm": 70,
      "required_damping_percent": 0.4
    },
    {
      "name": "S8",
      "length_m": 141,
      "mass_kg_per_m": 78,
      "tensions_kn": [4460, 5650],
      "clamp_positions_m": [3.3, 4.1],
      "amplitude_mm": 124,
      "required_damping_percent": 0.8,
      "clamp_supports": ["frame", "frame"],
      "fitted": {"damper": "VD-40", "clamp_position_m": 4.1, "support": "frame"}
    }
  ]
}
