# Reviews

## 2027-01-08, independent review

### What I tried
- 38,000 generated plots through the built program: rectangles, Ls, Us, ovals, steps, spur walls and
  passages, with scattered trees, rows, rings and orchards, and mixed options. None panicked.
- On 2,500 of them, a separate reader of the SVG checked the totals, the twins, the paths against the
  trees, and the colors of facing beds. On 4,000, the axis was compared with a search eight times as
  fine in angle. Neither found anything. On 10,000, I looked for ground that was left unplanted.
- The edge of each limit, plots from 2 cm to 400 m (under 5 s), a round wall of 3,000 corners (9 s),
  repeated trees and doors, a cut file, links, a full disk, and the program piped into itself.

### Bugs, all fixed since
1. **A tree by the door sends the approach across the garden, and beds are lost without a word.**
   `{"boundary":[[0,0],[20,0],[20,30],[0,30]],"entrances":[[10,0]],"trees":[{"at":[10,1],"radius":0.3},{"at":[2,3],"radius":0.5}]}`
   The walk is about 1 m from the door, just past the first tree, and README.md promises a bed
   wherever paths leave room for one. The approach ran 7.5 m to the second tree, and the wide ground
   beside it and its mirror image were gravel.
2. **The plan can be saved over the plot.** `main - -o plot.json < plot.json` should be refused, as
   `main plot.json -o plot.json` is. It replaced the survey with the SVG, and exited with 0.
3. **An alcove in a passage costs the whole garden.**
   `{"boundary":[[0,0],[5.55,0],[5.55,-3],[6.75,-3],[6.75,-1],[6.45,-1],[6.45,0],[12,0],[12,16],[0,16]],"entrances":[[6,-3]]}`
   NOTES.md lets walls narrow an approach, and with the passage 0.9 m wide all along there are 16
   beds. With its first 2 m widened to 1.2 m there were none. A porch with a 0.9 m inner gate did the
   same, and with a second door in the garden it was refused. So was a door by a tree in a corner.
4. **An entrance 0.3 m from its wall is refused, depending on the wall.** In a plot of 20 by 30 m,
   `[10,-0.3]` was accepted, but `[20.3,10]` and `[10,30.3]` weren't "on the boundary". README.md
   allows all three.

### For the owner to decide
- **How narrow may an approach be?** Walls may narrow it to nothing. A door at the end of a slit 2 cm
  wide gets a plan that counts as connected.
- **Should ground that no path reaches count toward the axis?** It does, as NOTES.md says. Where a
  court of 200 m² opens onto a larger one by a 0.5 m gap, the axis suited the larger, and neither got
  a bed.
- **Should a path cross a tree's mirror image to reach a glade?** It doesn't, so ground that trees and
  their images close off is gravel, though one could walk there. It happened in 3 of the 10,000.

The other named gaps did no harm when tried: 2 cm between joined paths, 4 and 8 cm on a bed's width,
and 5 cm between beds that are equally near.
