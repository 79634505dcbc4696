# Notes

## Rules that must always hold
1. I can walk from every entrance to every path, without squeezing between walls less than 0.6 m
   apart. The first 0.6 m is the doorway, which may be narrower.
2. No path runs through a tree or a wall.
3. Every bed has a mirror twin. If one is too narrow to plant, or would overlap a drain cover, both
   are gravel.
4. The hedge totals equal the plants marked on the plan.
5. No bed lies on a path, on a tree or outside my walls.
6. No other axis would mirror noticeably more of the ground that my paths reach. Noticeably means 1%
   plus 0.3 m². With a window, the axis passes through it, within the swing, and only such axes count.
7. No bed has the same flower as its nearest neighbor, its twin apart.
8. Unless I choose the size of the beds myself, the pattern leaves me at least 40% of the bed area
   that the plainest pattern would. Beds that drain covers take count in neither.
9. The view shows the same garden as the plan, with each bed where my eye would find it.
10. No bed or basin lies on a drain cover. A bed includes its hedge, and may touch a cover.
11. Doors that each lead to the same court, when alone, are never refused together.
12. Turning or flipping my plot doesn't change what's cut off, unless a path fits or misses by under
    1 cm, or two ways in tie.
13. I'm told to try smaller widths only when the smallest would help.

## Other rules

### The ways in
- A way in is the shortest straight way to a walk that keeps rule 1, whose gap is measured from wall to
  wall, at any slant. Every other path needs a gap of more than `--path-width` between walls and trees,
  sometimes by up to 1 cm. A gap between two courts isn't a way in by itself.
- If that walk's court isn't the largest, a second way in leads straight from the entrance to the
  largest that it can get to with its center line 0.3 m from the walls. It may cut through beds, and its
  mirror image is then a strip of gravel. A court's trees don't count toward its size, and its narrow
  wings and passages do. Courts within 0.02% of each other tie, and a door then leads on from its own
  court to the other, or to the nearest of several.
- With several doors, only the largest court that any of them leads to gets second ways in, one from
  each court. If that leaves a door unjoined, every door gets the one that it would have alone.
- A way in is refused as too narrow if a straight one would be open but for a gap under 0.6 m. If a
  tree or a bend is in the way too, the entrance is refused as blocked. A refusal's advice is about just
  the entrances that it names, so at 0.6 the plot may still be refused, for another reason.
- A window doesn't change the ways in, or whether the plot is refused.

### The ground and the axis
- Usable ground is the plot without its trees, its cut-off ground and the 1 m around each entrance.
  Only that counts toward the axis, the size that suits the beds and the legend's mirrored area, so
  all three may depend on `--path-width`.
- Cut-off ground is gravel, and so is its mirror image, as if a wall closed the gap. It begins at the
  far end of the gap, or at the middle of a tree that blocks it, and its figure leaves out its trees.
  Ground with no room for a path, such as a narrow wing, goes with the ground that it's entered from.
  A window changes what's cut off only at a gap within 1 cm of `--path-width`, which just an avenue on
  the axis can get through.
- Ground that has no mirror image, such as one wing of an uneven L, is gravel, with a walk along its
  walls. A glade that trees and their mirror images close off between them is gravel too, but isn't
  cut off.
- Without a window, the axis may have any angle, and a tie goes to the one nearer to the first
  entrance. With or without one, two axes tie if the areas that they mirror are within 0.02%.

### The pattern and the planting
- Cuts line up with a tree or an entrance that is near their middle. Each tree on the mirrored ground
  has a walk around it, and so does its mirror image, which gets a basin if that fits. A basin that is
  left out for a drain cover doesn't make room for another.
- A hedge is 24 cm wide, and 4 cm from the path. Tips and necks under 48 cm wide are trimmed off. A
  bed's area is what lies within the middle of its hedge, both in the legend and for rule 8. Beds are
  traced on a 5 cm grid, so one that is less than 8 cm wider than `--narrowest-bed` may be gravel.
- Beds that face each other across a path get different flowers, from a list of five, unless they are
  twins or a bed already has all five around it. For rule 7, the nearest bed is measured from hedge to
  hedge, whatever lies between. Flowers are chosen among the beds that drain covers leave, so a cover
  may change other beds' colors.
- Plant spacing shrinks a little to close each hedge evenly. Where hedges touch, a plant that would
  share a hole with another, by standing within 10 cm of it, is left out. The totals have no allowance
  for spare plants.

### The window and the pictures
- A line of sight that only touches a wall, a corner or a tree's circle isn't blocked. From a window
  that is inside a tree's circle, every bed is hidden.
- Behind my eye means behind the upright plane through the window, square to the axis. If I can see no
  bed, the view takes in the ground that I can see within 45° of the axis.
- In the view, flowers stand 0.3 m high, and a tree's crown is as wide as its circle. A tree's height
  is made up from its radius. The house isn't drawn.
- In the view, an entrance is a door as wide as a path. It follows its wall around bends of up to 45°
  and past a small step, but ends at a sharper corner, so one that is near such a corner is narrower.
- The plan shows the whole of each drain cover, over any tree or wall, but under an entrance's arrow
  and the window's mark. In the view, whatever stands on a cover or before it hides it, and the
  picture isn't widened to take one in.
- The key always lists paving and gravel.

### The plot and the messages
- A tree may stand outside the walls if its radius reaches them. A wall is at least 1 cm long.
- A plot where no bed fits still gets a plan. "No bed fits" comes too if drain covers take every bed.
- The 75% below which a window's cost is reported is judged before the two areas are rounded.
- The plan isn't saved over an exact copy of the plot's file, any more than over the file itself.
