{
  "boundary": [[0, 0], [12, 0], [12, 16], [0, 16]],
  "entrances": [[6, 0]],
  "trees": [{ "at": [3, 8], "radius": 0.8 }],
  "window": { "at": [6, 0], "height": 5 }
}
