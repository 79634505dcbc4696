# Notes

## Rules that must always hold
1. I can walk from every entrance to every path, without squeezing between walls less than 0.6 m
   apart. The first 0.6 m is the doorway, which may be narrower.
2. No path runs through a tree or a wall.
3. Every bed has a mirror twin. If one is too narrow to plant, or would overlap a drain cover, both
   are gravel.
4. The hedge totals equal the plants marked on the plan.
5. No bed lies on a path, on a tree or outside my walls.
6. No other axis would mirror noticeably more of the ground that my paths reach. Noticeably means 1%
   plus 0.3 m². With a window, the axis passes through it, within the swing, and only such axes count.
7. No bed has the same flower as its nearest neighbor, its twin apart.
8. Unless I choose the size of the beds myself, the pattern leaves me at least 40% of the bed area
   that the plainest pattern would. Beds that drain covers take count in neither.
9. The view shows the same garden as the plan, with each bed where my eye would find it.
10. No bed or basin lies on a drain cover. A bed includes its hedge, and may touch a cover.
11. Doors that each lead to the same court, when alone, are never refused together.
12. Turning or flipping my plot doesn't change what's cut off, unless a path fits or misses by under
    1 cm, or two ways in tie.
13. I'm told to try smaller widths only when the smallest would help.

## Other rules
- Usable ground is the plot without its trees, its cut-off ground and the 1 m around each entrance.
  Only that counts toward the axis, the size that suits the beds and the legend's mirrored area, so
  all three may depend on `--path-width`.
- Cut-off ground begins at the far end of the gap, or at the middle of a tree that blocks it. Ground
  with no room for a path, such as a narrow wing, goes with the ground that it's entered from. The
  figure for cut-off ground leaves out its trees.
- Without a window, the axis may have any angle. If two tie, the one nearer to the first entrance wins.
- Two axes tie if the areas that they mirror are within 0.02% of each other.
- A window doesn't change the ways in, or whether the plot is refused. It changes what's cut off only
  at a gap within 1 cm of `--path-width`, which just an avenue on the axis can get through.
- The 75% below which a window's cost is reported is judged before the two areas are rounded.
- A line of sight that only touches a wall, a corner or a tree's circle isn't blocked. From a window
  that is inside a tree's circle, every bed is hidden.
- The view draws hidden beds too, since heights do count there, and I may see one over a wall.
- If I can see no bed, the view takes in the ground that I can see within 45° of the axis.
- Behind my eye means behind the upright plane through the window, square to the axis. A bed there
  isn't in the view, even if it isn't hidden.
- In the view, flowers stand 0.3 m high, an entrance is a door in its wall, and a tree's crown is as
  wide as its circle. A tree's height is made up from its radius. The house isn't drawn.
- In the view, a door is as wide as a path. It follows its wall around bends of up to 45° and past a
  small step, but ends at a sharper corner, so one that is near such a corner is narrower.
- The key lists only what the plan has, with or without a window. Every plan has paving and gravel.
- `--swing 0` needs a window too.
- Cuts line up with a tree or an entrance that is near their middle. Each tree on the mirrored ground
  has a walk around it, and so does its mirror image, which gets a water basin if that fits.
- An entrance's approach is the shortest straight way to a walk that keeps rule 1, so walls may narrow
  it to 0.6 m, as in a passage. That gap is measured from wall to wall, at any slant. Every other
  path needs a gap of more than `--path-width` between walls and trees, sometimes by up to 1 cm.
- A way in is refused as too narrow if a straight one would be open but for such a gap. If a tree or
  a bend is in the way too, the entrance is refused as blocked.
- A gap between two courts isn't a way in.
- A refusal's advice is about just the entrances that it names, whatever becomes of any others. So at
  0.6 the plot may still be refused, for another reason.
- If an approach's walk isn't the largest court's, as in a porch, a second one leads straight from the
  entrance to that court, if its center line can stay 0.3 m from the walls. It may cut through beds,
  and its mirror image is then a strip of gravel. A court that no entrance can reach doesn't count as
  the largest.
- The largest court is the one with the most ground, whatever its shape. Its trees don't count, and its
  narrow wings and passages do. Courts within 0.02% of each other tie. A door then leads on from its
  own court to the other, or to the nearest of several.
- With several doors, only the largest court that any of them leads to gets second approaches, one
  from each court. If that leaves a door unjoined, every door gets the one that it would have alone.
- Ground that has no mirror image, such as one wing of an uneven L, is gravel, with a walk along its
  walls.
- Cut-off ground is gravel, and so is its mirror image. The pattern is laid out as if a wall closed
  the gap.
- A glade that trees and their mirror images close off between them is gravel, but isn't cut off.
- A hedge is 24 cm wide, and 4 cm from the path. Tips and necks under 48 cm wide are trimmed off.
- Beds are traced on a 5 cm grid, so one that is less than 8 cm wider than `--narrowest-bed` may be
  gravel too.
- A bed's area is what lies within the middle of its hedge, both in the legend and for rule 8.
- A plot where no bed fits still gets a plan, and "No bed fits" on standard error. That line comes too
  if drain covers take every bed.
- Flowers are chosen among the beds that drain covers leave, so a cover may change other beds' colors.
- A basin that is left out for a drain cover doesn't make room for another.
- The plan shows the whole of each drain cover, over any tree or wall, but under an entrance's arrow
  and the window's mark. In the view, whatever stands on a cover or before it hides it, and the
  picture isn't widened to take one in.
- The nearest bed is measured from hedge to hedge, whatever lies between. If several are equally
  near, to within 5 cm, one that differs is enough.
- Beds that face each other across a path get different flowers, from a list of five, unless they
  are twins or a bed already has all five around it.
- Plant spacing shrinks a little to close each hedge evenly. Where hedges touch, a plant that would
  share a hole with another, by standing within 10 cm of it, is left out.
- The totals have no allowance for spare plants.
- The plan is never saved over the plot's file, or over an exact copy of it.
- A tree may stand outside the walls if its radius reaches them. A wall is at least 1 cm long.
