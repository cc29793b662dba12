{
  "stages": ["in service", "S7 removed"],
  "modes": 1,
  "segments": 400,
  "dampers": [
    {"name": "VD-90", "coefficient_kn_s_per_m": 90, "stroke_mm": 40, "stock": 1}
  ],
  "cables": [
    {
      "name": "S6",
      "length_m": 110,
      "mass_kg_per_m": 62,
      "tensions_kn": [3280, 4190],
      "clamp_positions_m": [2.8, 3.6],
      "amplitude_mm": 100,
      "required_damping_percent": 0.4
    },
    {
      "name": "S8",
      "length_m": 141,
      "mass_kg_per_m": 78,
      "tensions_kn": [4530, 5710],
      "clamp_positions_m": [3.3, 4.1],
      "amplitude_mm": 97,
      "required_damping_percent": 0.8,
      "fitted": {"damper": "VD-90", "clamp_position_m": 4.1, "support": "rigid"}
    }
  ]
}
