{
  "stations": [
    {
      "name": "Light", "punch": "P1", "die": "V12", "setup_seconds": 600,
      "min_angle": 85, "max_angle": 170, "min_thickness": 0.8, "max_thickness": 2
    },
    {
      "name": "Acute", "punch": "P1", "die": "V12", "setup_seconds": 720,
      "min_angle": 30, "max_angle": 100, "min_thickness": 0.8, "max_thickness": 2
    },
    {
      "name": "Gooseneck", "punch": "G2", "die": "V12", "setup_seconds": 840,
      "min_angle": 85, "max_angle": 170, "min_thickness": 0.8, "max_thickness": 2
    },
    {
      "name": "Heavy", "punch": "P3", "die": "V32", "setup_seconds": 1200,
      "min_angle": 85, "max_angle": 170, "min_thickness": 3, "max_thickness": 6
    }
  ],
  "rates": [
    { "up_to_thickness": 1.5, "seconds_per_bend": 12 },
    { "up_to_thickness": 3, "seconds_per_bend": 17 },
    { "up_to_thickness": 5, "seconds_per_bend": 35 }
  ]
}
