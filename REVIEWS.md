# Reviews

## 2027-01-08, independent review

### What I tried
- 38,000 generated plots through the built program: rectangles, Ls, Us, ovals, steps, spur walls and
  passages, with scattered trees, rows, rings and orchards, and mixed options. None panicked.
- On 2,500 of them, a separate reader of the SVG checked the totals, the twins, the paths against the
  trees, and the colors of facing beds. On 4,000, the axis was compared with a search eight times as
  fine in angle. Neither found anything. On 10,000, I looked for ground that was left unplanted.
- The edge of each limit, plots from 2 cm to 400 m (under 5 s), a round wall of 3,000 corners (9 s),
  repeated trees and doors, a cut file, links, a full disk, and the program piped into itself.

### Bugs, all fixed since
1. **A tree by the door sends the approach across the garden, and beds are lost without a word.**
   `{"boundary":[[0,0],[20,0],[20,30],[0,30]],"entrances":[[10,0]],"trees":[{"at":[10,1],"radius":0.3},{"at":[2,3],"radius":0.5}]}`
   The walk is about 1 m from the door, just past the first tree, and README.md promises a bed
   wherever paths leave room for one. The approach ran 7.5 m to the second tree, and the wide ground
   beside it and its mirror image were gravel.
2. **The plan can be saved over the plot.** `main - -o plot.json < plot.json` should be refused, as
   `main plot.json -o plot.json` is. It replaced the survey with the SVG, and exited with 0.
3. **An alcove in a passage costs the whole garden.**
   `{"boundary":[[0,0],[5.55,0],[5.55,-3],[6.75,-3],[6.75,-1],[6.45,-1],[6.45,0],[12,0],[12,16],[0,16]],"entrances":[[6,-3]]}`
   NOTES.md lets walls narrow an approach, and with the passage 0.9 m wide all along there are 16
   beds. With its first 2 m widened to 1.2 m there were none. A porch with a 0.9 m inner gate did the
   same, and with a second door in the garden it was refused. So was a door by a tree in a corner.
4. **An entrance 0.3 m from its wall is refused, depending on the wall.** In a plot of 20 by 30 m,
   `[10,-0.3]` was accepted, but `[20.3,10]` and `[10,30.3]` weren't "on the boundary". README.md
   allows all three.

### For the owner to decide
- **How narrow may an approach be?** Walls may narrow it to nothing. A door at the end of a slit 2 cm
  wide gets a plan that counts as connected.
- **Should ground that no path reaches count toward the axis?** It does, as NOTES.md says. Where a
  court of 200 m² opens onto a larger one by a 0.5 m gap, the axis suited the larger, and neither got
  a bed.
- **Should a path cross a tree's mirror image to reach a glade?** It doesn't, so ground that trees and
  their images close off is gravel, though one could walk there. It happened in 3 of the 10,000.

The other named gaps did no harm when tried: 2 cm between joined paths, 4 and 8 cm on a bed's width,
and 5 cm between beds that are equally near.

## 2027-01-09, independent review

### What I tried
- 48,000 generated plots through the built program, most with a window, drain covers or both, as a
  plan, as a view, and again without the covers or the window. None panicked. A separate reader of the
  SVG found no bed on a cover, and no wrong total.
- On 17,000 plans, that reader also worked out the hidden beds, the mirrored area, the cut-off ground
  and any ground left unplanted. On 9,000 it checked the 40% rule, and compared swings. 12,000 plots
  were run again flipped and moved. I looked at about 20 views and 70 plans.
- The edges of the limits on covers, windows and swings, odd JSON, and an output that can't be written.
  The slowest plot was a round wall of 3,000 corners, as a view with `--swing 60` (13 s).

### Bugs, all fixed since
1. **A cut-off alley goes unreported, depending on how the plot lies, and may count as mirrored.**
   `{"boundary":[[0,0],[0,28],[18,28],[18,0.9],[18.9,0.9],[18.9,28],[19.8,28],[19.8,0]],"entrances":[[9,0]]}`
   A gap of 0.9 m leads to an alley that is as wide. Its corner has room for a path, so by README.md
   and NOTES.md the alley is cut off. With x and y swapped the program agrees: "No path reaches about
   25 m²", and 502 m² are mirrored. As given, there was no such line, and the legend had 524 m², more
   than the whole court's 504.
   `{"boundary":[[0,0],[13,0],[13,18],[0.9,18],[0.9,18.9],[13,18.9],[13,19.8],[0,19.8]],"entrances":[[0,9]]}`
   Here the legend rightly left the alley out, but the line for its 12 m² was missing. It was missing
   for 146 of 9,000 plots of this shape. In those that I looked at, the beds were unharmed.

### For the owner to decide
- **Should the axis swing toward beds that are behind the eye?** You asked that the view take in every
  bed that isn't hidden, but NOTES.md leaves out those behind the eye, and nothing warns of it. With
  `{"boundary":[[0,0],[12,0],[12,8],[10,8],[10,33],[0,33]],"entrances":[[5,0]],"window":{"at":[10,8]}}`
  and `--swing 15`, there are 12 beds, none is hidden, and the view shows none. 74 of the 48,000 views
  lacked a bed. Those that I looked at had a swing, or a window on a corner that juts into the plot.
- **Should you be told when a cover changes the pattern?** This is NOTES.md's open question, and it
  happened in 61 of the 48,000.
  `{"boundary":[[0,0],[13,0],[13,22],[0,22]],"entrances":[[0,10.75]],"trees":[{"at":[8,14],"radius":1},{"at":[6,11],"radius":2.5},{"at":[10,19],"radius":0.3}],"window":{"at":[0,11]}}`
  has 18 beds. One cover at `[12,8]` leaves 12, in a new pattern of about the same area, and the only
  word of it is "Beds left as gravel for drain covers: 2."
- **Should a door in the side of a passage lead to the larger court?** NOTES.md's 0.3 m from the walls
  can rule that out, so the nearer end wins. With
  `{"boundary":[[0,0],[12,0],[12,16],[0.9,16],[0.9,22],[3,22],[3,25],[0,25]],"entrances":[[0,20]]}`
  the door serves a yard of 9 m², and the 192 m² garden is reported as cut off and gets no bed. With
  the door at `[0,18]` it gets 16.
- **Should "No bed fits" come when covers took every bed?** It does, as NOTES.md says, and advises
  narrower paths or beds, though the beds did fit. Covers at `[2,3]` and `[2,8]` do it in a yard of
  6 by 11 m with its door at `[3,0]`.

The other named gaps did no harm when tried. Where a gap is exactly as wide as a path, or a door is
exactly midway between two courts, flipping or moving the plot can change what's reached or refused.

## 2027-01-09, second independent review

### What I tried
- 32,000 generated plots of other kinds than before: mazes of courts and gaps from 2 cm wide, spiky
  stars, doors on corners, up to six doors, trees from 0.1 mm to 40 m, some outside the walls, and
  options at their limits. None panicked.
- 20,000 of them were run again, turned by any angle, listed backward, with extra corners along their
  walls, or with a window. The refusal, the cut-off ground and, but for a window, the mirrored area
  held, except twice, where a tree left exactly a path's room.
- The other 12,000 got the same paths, beds, plants and messages as from the build before windows
  (rule 10). About 4,000 were given a window, and got the same bytes as from the build before drain
  covers (rule 12). On their 8,000 plans, spot checks found no hole in a hedge and no bare ground.
- By hand: porches, bent passages and chains of courts, and about 20 views, most from 2 to 2.6 m up.
- A plot from a pipe, with a byte order mark, in UTF-16 or given twice, a plan saved through a link,
  and several runs saving to one file at once. The slowest input was the view of 3,000 trees (10 s).

### Bugs, all fixed since
1. **A long, bent passage is taken for the largest court, and the garden gets no beds.**
   `{"boundary":[[0,0],[5.55,0],[5.55,-1],[-3,-1],[-3,20],[-4.5,20],[-4.5,-2.5],[14,-2.5],[14,-1],[6.45,-1],[6.45,0],[12,0],[12,16],[0,16]],"entrances":[[6,-2.5]]}`
   The door opens on an L-shaped passage of 59 m², 1.5 m wide, and faces a 0.9 m gate into a garden of
   192 m². By NOTES.md a second approach leads straight to the largest court, which is the garden. With
   the passage's arm ending at y = 10 in place of 20, it does, and there are 16 beds. As given, there
   were 0 beds, and "No path reaches about 192 m²". With a second door at `[0,8]`, the shorter passage
   got 14 beds, and the longer was refused: "no path fits between entrance 1 and entrance 2".
2. **A porch no longer leads to its yard if another door faces a larger court, so the plot is refused.**
   `{"boundary":[[0,0],[5.55,0],[5.55,-1],[4,-1],[4,-3],[8,-3],[8,-1],[6.45,-1],[6.45,0],[12,0],[12,7.6],[13,7.6],[13,0],[30,0],[30,16],[13,16],[13,8.4],[12,8.4],[12,16],[0,16]],"entrances":[[6,-3],[0,8]]}`
   Door 1 is in the yard's porch. Door 2 is in the yard itself, across from a 0.8 m gate to a larger
   court. README.md says that a way in "leads on through a porch or an alcove to the yard behind", so
   the doors can be joined, and there should be a plan. There is one with the gate walled up (18 beds),
   or with door 2 at `[0,15]` (16 beds). As given, it exited with 1: "no path fits between entrance 1
   and entrance 2". NOTES.md promises a second approach only to the largest court, so its wording
   allows this, and README.md's doesn't.
3. **In the view, a door in a finely surveyed wall shrinks to a slit.**
   `{"boundary":[[0,0],[12,0],[12,10],[6.1,10],[5.9,10],[0,10]],"entrances":[[6,10]],"window":{"at":[6,0]}}`
   The view has to show the same garden as the plan, where the doorway is 1 m wide. Without the two
   corners in the middle of the far wall, it's 1 m wide in the view too. As given, `--view` drew it
   0.2 m wide. A round wall of 360 corners, 14 m across, also got a slit. Only the picture is wrong.

### For the owner to decide
- **May a way in squeeze between a wall and a tree?** Rule 1 measures only from wall to wall, and only
  the center line has to stay inside the walls, so half a path's width can be enough. With
  `{"boundary":[[0,0],[12,0],[12,16],[0,16]],"entrances":[[0,0]],"trees":[{"at":[0.85,0.6],"radius":0.5}]}`
  and `--path-width 0.6`, the only way in passes through 0.35 m, and there's a plan with no warning.
- **Should a blocked entrance suggest a smaller `--path-width` when that can't help?** You had this
  advice dropped from two other refusals. With a tree of radius 1 at `[6,0.5]`, over a door at `[6,0]`,
  it comes even with `--path-width 0.6`, which is the least. Of 3,754 generated plots that got the
  advice, 2,490 were refused in the same words at 0.6.
- **How near to a slanted wall is "on the boundary" for a cover?** It's 1 µm, where a door gets 0.3 m.
  On the wall from `[0,0]` to `[21,1]` of README.md's plot, a cover at `[7,0.333]` is a third of a
  millimeter out, and is refused as outside.
