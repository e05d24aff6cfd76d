# The scripts in this folder share this way to write a job.

# Writes job.json, for the example's ply and cure. The argument has the job's other members, and
# standard input has its load cases, one on each line.
write_job() {
  cat > job.json <<END
{
  "ply": {
    "thickness_mm": 0.125, "density_kg_m3": 1600,
    "e1_gpa": 135, "e2_gpa": 10, "g12_gpa": 5, "nu12": 0.3,
    "alpha1_ppm_per_c": -0.3, "alpha2_ppm_per_c": 28,
    "xt_mpa": 1500, "xc_mpa": 1200, "yt_mpa": 60, "yc_mpa": 250, "s_mpa": 70
  },
  "cure_temperature_c": 120, $1, "load_cases": [$(paste -sd,)]
}
END
}
