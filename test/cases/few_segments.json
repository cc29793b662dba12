{
  "stages": ["in service", "S7 removed"],
  "modes": 3,
  "dampers": [
    {"name": "VD-40", "coefficient_kn_s_per_m": 40, "stroke_mm": 60, "stock": 2}
  ],
  "cables": [
    {
      "name": "S6",
      "length_m": 112,
      "mass_kg_per_m": 62,
      "tensions_kn": [3400, 4300],
      "clamp_positions_m": [3.6],
      "amplitude_mm": 100,
      "required_damping_percent": 0.6
    },
    {
      "name": "S8",
      "length_m": 141,
      "mass_kg_per_m": 78,
      "tensions_kn": [4500, 5600],
      "clamp_positions_m": [4.1],
      "amplitude_mm": 100,
      "required_damping_percent": 0.6
    }
  ],
  "segments": 59
}
