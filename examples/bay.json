{
  "ply": {
    "thickness_mm": 0.125, "density_kg_m3": 1600,
    "e1_gpa": 135, "e2_gpa": 10, "g12_gpa": 5, "nu12": 0.3,
    "alpha1_ppm_per_c": -0.3, "alpha2_ppm_per_c": 28,
    "xt_mpa": 1500, "xc_mpa": 1200, "yt_mpa": 60, "yc_mpa": 250, "s_mpa": 70
  },
  "angles": [0, 45, -45, 90],
  "max_run": 3,
  "cure_temperature_c": 120,
  "panel": { "length_mm": 500, "width_mm": 150 },
  "load_cases": [
    { "name": "cruise", "nx": 250, "ny": 60, "nxy": 40, "temperature_c": -20 },
    { "name": "landing", "nx": -400, "nxy": 120, "mx": 40 }
  ]
}
