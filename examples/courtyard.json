{
  "boundary": [[0, 0], [21, 1], [22.5, 17], [19, 27], [2, 25.5], [-1, 12]],
  "entrances": [[10.5, 0.5], [21.9, 11], [5, 25.8]],
  "trees": [
    { "at": [5.5, 6.5], "radius": 0.7 },
    { "at": [18.5, 22], "radius": 0.9 }
  ]
}
