{
  "stages": ["S7 removed"],
  "modes": 1,
  "segments": 400,
  "dampers": [],
  "cables": [
    {
      "name": "S6",
      "length_m": 112,
      "mass_kg_per_m": 62,
      "tensions_kn": [4300],
      "clamp_positions_m": [3.6],
      "amplitude_mm": 100,
      "required_damping_percent": 0.6
    }
  ]
}
