{
  "width": 960,
  "height": 540,
  "shutter_angle": 180,
  "shapes": [
    {"name": "body", "falloff": "smooth", "keys": [
      {"frame": 1,
        "inner": [
          [380, 240, -23, 0, 23, 0], [416, 290, -18, -15, 25, 20],
          [490, 330, -10, -30, 27, 83], [505, 560, 63, -61, -68, 66],
          [255, 560, 68, 66, -63, -61], [270, 330, -27, 83, 10, -30],
          [344, 290, -25, 20, 18, -15]],
        "outer": [
          [380, 240, -23, 0, 23, 0], [417, 288, -18, -14, 27, 20],
          [496, 328, -11, -31, 32, 89], [522, 577, 68, -66, -77, 75],
          [238, 577, 77, 75, -68, -66], [264, 328, -32, 89, 11, -31],
          [343, 288, -27, 20, 18, -14]]}
    ]},
    {"name": "head", "falloff": "smooth", "keys": [
      {"frame": 1, "motion": "ease",
        "inner": [
          [372, 102, -34, 4, 34, -4], [437, 166, -4, -34, 4, 39],
          [388, 258, 39, -4, -39, 4], [321, 178, 4, 39, -4, -34]],
        "outer": [
          [368, 65, -49, 5, 49, -5], [453, 164, -5, -49, 5, 43],
          [388, 258, 43, -5, -43, 5], [306, 180, 5, 43, -5, -49]]},
      {"frame": 12,
        "inner": [
          [396, 105, -34, -4, 34, 4], [445, 181, 4, -34, -5, 39],
          [376, 259, 39, 5, -39, -5], [329, 167, -5, 39, 4, -34]],
        "outer": [
          [400, 67, -49, -6, 49, 6], [460, 183, 6, -49, -5, 43],
          [376, 259, 43, 5, -43, -5], [314, 165, -5, 43, 6, -49]]}
    ]},
    {"name": "arm", "falloff": "smooth", "keys": [
      {"frame": 1, "motion": "ease",
        "inner": [
          [535, 89, -19, -5, 19, 5], [555, 138, 2, -20, -1, 19],
          [528, 181, 5, -18, -16, 59], [499, 338, 21, -57, -6, 18],
          [460, 369, 18, 5, -18, -5], [441, 323, -3, 19, 11, -60],
          [495, 172, -15, 59, 5, -19], [493, 121, -8, 17, 9, -18]],
        "outer": [
          [537, 81, -23, -6, 23, 6], [561, 139, 2, -23, -1, 20],
          [530, 181, 6, -19, -17, 59], [502, 339, 21, -57, -7, 19],
          [459, 372, 20, 5, -20, -5], [438, 322, -3, 20, 10, -60],
          [493, 171, -14, 59, 5, -19], [488, 119, -9, 18, 10, -21]]},
      {"frame": 6, "motion": "ease",
        "inner": [
          [734, 326, -2, -20, 2, 20], [695, 362, 19, -5, -18, 5],
          [646, 351, 19, -1, -61, 5], [488, 378, 61, 0, -19, 0],
          [445, 352, 2, 19, -2, -19], [482, 318, -19, 3, 60, -10],
          [643, 317, -61, 6, 19, -2], [689, 298, -19, -2, 20, 2]],
        "outer": [
          [742, 326, -2, -23, 2, 23], [697, 368, 23, -6, -19, 6],
          [646, 353, 20, -1, -61, 4], [488, 381, 61, 0, -21, 0],
          [442, 352, 2, 20, -2, -20], [482, 315, -20, 4, 60, -11],
          [643, 315, -61, 7, 20, -2], [690, 292, -20, -2, 23, 2]]},
      {"frame": 12,
        "inner": [
          [535, 89, -19, -5, 19, 5], [555, 138, 2, -20, -1, 19],
          [528, 181, 5, -18, -16, 59], [499, 338, 21, -57, -6, 18],
          [460, 369, 18, 5, -18, -5], [441, 323, -3, 19, 11, -60],
          [495, 172, -15, 59, 5, -19], [493, 121, -8, 17, 9, -18]],
        "outer": [
          [537, 81, -23, -6, 23, 6], [561, 139, 2, -23, -1, 20],
          [530, 181, 6, -19, -17, 59], [502, 339, 21, -57, -7, 19],
          [459, 372, 20, 5, -20, -5], [438, 322, -3, 20, 10, -60],
          [493, 171, -14, 59, 5, -19], [488, 119, -9, 18, 10, -21]]}
    ]}
  ]
}
