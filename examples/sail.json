{
  "width": 640, "height": 360, "shutter_angle": 180,
  "shapes": [{
    "name": "sail", "falloff": "smooth",
    "keys": [
      {"frame": 1, "motion": "ease",
       "inner": [[120, 100], [200, 300], [40, 300]], "outer": [[120, 20], [200, 300], [40, 300]]},
      {"frame": 12,
       "inner": [[520, 100], [600, 300], [440, 300]], "outer": [[520, 20], [600, 300], [440, 300]]}
    ]
  }]
}
