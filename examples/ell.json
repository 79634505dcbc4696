{
  "boundary": [[0, 0], [26, 0], [26, 7], [15, 7.5], [14.5, 19], [0, 19]],
  "entrances": [[26, 3.5], [7, 19]],
  "trees": [{ "at": [21, 4], "radius": 0.8 }]
}
