# Formal Garden Beds

Designs a parterre for an uneven courtyard. It finds the axis that mirrors the most usable ground that
paths can reach, cuts that ground with avenues, alleys and round clearings, and insets what's left as
hedged beds. The result is an SVG plan with alternating flower colors, a dot for each hedge plant and
the totals to order. Given an upstairs window, it lays the pattern out for that, and can draw the view.

    stet build
    tmp/main examples/courtyard.json -o plan.svg
    tmp/main examples/ell.json --path-width 0.8 --bed-area 7 > plan.svg
    tmp/main examples/upstairs.json --view -o view.svg

## The plot
A plot is a JSON file, or `-` for standard input. Lengths are in meters, and y points up the plan.
Coordinates run from -200 to 200 m.

    {
      "boundary": [[0, 0], [21, 1], [22.5, 17], [19, 27], [2, 25.5], [-1, 12]],
      "entrances": [[10.5, 0.5], [21.9, 11]],
      "trees": [{ "at": [5.5, 6.5], "radius": 0.7 }]
    }

List the boundary's corners in order, in either direction. An entrance is a point within 0.3 m of a
wall. A tree's radius is the ground that it needs to itself, and `trees` may be left out.

| Option | Meaning | Range | Default |
|-|-|-|-|
| `-o FILE` | where to save the plan or the view | | print it |
| `--path-width M` | the width of avenues and walks; alleys are 60% of it | 0.6 to 5 | 1 |
| `--narrowest-bed M` | a bed that is nowhere this wide, hedges included, becomes gravel | 0.5 to 5 | 0.9 |
| `--bed-area M2` | roughly the area of a bed with its share of path | 4 to 10000 | suits the plot |
| `--spacing M` | the distance between hedge plants | 0.15 to 0.6 | 0.25 |
| `--swing DEG` | how far the axis may turn about the window, either way | 0 to 60 | 0 |
| `--view` | draw the garden from the window, in place of the plan | | |

Without `--bed-area`, the beds cover at least 40% of what they would in the plainest pattern, which
is that of `--bed-area 10000`. If the size that suits the plot falls short of that, it's raised by a
quarter at a time until it doesn't. That holds both before and after drain covers take their beds from
each pattern. A `--bed-area` that you give is used however little it plants.

The numbers of beds and plants also go to standard error. Ground that has room for a path, but that no
path reaches, is cut off. If there's 5 m² or more of it, the next line says how much.

It exits with 1 if the plot is invalid, its entrances can't be joined or a way in is narrower than
0.6 m, and with 2 for a bad option or a file that it can't read or write. `--view` and `--swing` are
bad options if the plot has no window.

If no bed fits, a line says so. It suggests smaller widths only if `--path-width 0.6` and
`--narrowest-bed 0.5` together would give a bed. A refusal suggests a smaller `--path-width` only if
0.6 would give the plot room for a path, give the blocked entrance a way in, or join the two entrances.

## The ways in
A way in runs straight from its entrance to the nearest walk. If that's in a porch or a passage, a
second leads on to the largest court that the entrance faces. The largest is the one with the most
ground, whatever its shape. Doors that each lead to the same court, when alone, are never refused
together. There are four limits:
- A door in the side of a narrow passage may lead only to the passage's nearer end.
- A way in may pass between a wall and a tree's circle with only half a path's width.
- If two doors in one porch face different courts, the larger is reached, and the smaller is reported
  as cut off.
- A gate that only the avenue fits isn't a way in, so a door on each side of it may be refused.

## The window
The plot may have `"window": { "at": [6, 0], "height": 4.5 }`. The height is your eye's above the
ground, from 2 to 30 m, and 4.5 if it's left out. The window is within 0.3 m of a wall, and is moved
onto it. Of equally near walls, the first in the file is its wall.

The axis runs through the window, square to its wall. With `--swing` it turns to mirror the most usable
ground, and a tie goes to the smaller turn. If it mirrors nothing that paths reach, the plan has no beds.

A point is out of sight if, on the plan, the straight line to it from the window leaves the boundary or
passes through a tree's circle. **Heights play no part in this,** so a high window is taken to see no
more than a low one. A bed is hidden if more than half of its hedge plants are out of sight. Each twin
is judged alone. Hidden beds are still planted and counted, and the plan hatches them.

Up to two more lines go to standard error, after the others. The first comes if the axis mirrors under
75% of what could be mirrored without the window, and the second if any bed is hidden.

    The window's axis mirrors 240 m². Without the window, 597 m² could be mirrored.
    Hidden from the window: 14 of 16 beds.

The view is in true perspective from your eye, looking along the axis and tilted down, and takes in
every bed that isn't hidden or behind you. So a low window on a wide garden gives a stretched picture.
Beds behind your eye aren't in the view, and no message says so. Some or all of them may be, since the
axis may swing toward them, or the window may be on a corner that juts into the plot. Hedges are 0.4 m
high, and walls 2.5 m. Heights do count in the view, so it may show a hidden bed over a wall.

## Drain covers
The plot may have `"drains": [{ "at": [17, 3], "radius": 0.3 }]`. The radius is above 0 and at most
2 m, and 0.3 if it's left out. A cover's center is inside the boundary or on it. It may not be outside
even by a millimeter, so on a slanted wall, round it inward. Covers may overlap each other, a tree or a
wall.

A bed that would overlap a cover, hedge included, is left as gravel, and so is its twin. A basin that
would overlap one is left out. Only touching isn't overlapping. Paths and clearings may run over a
cover, and it doesn't move the axis, change the mirrored area or block your sight. The pattern stays
as it is too, unless the covers would leave it short of the 40% above. Then it changes to keep the 40%,
with no further message, and only the new pattern's lost beds are counted.

The plan and the view show each cover as an iron-gray disc, at its true size. If covers cost any beds,
the last line on standard error says how many, twins included.

    Beds left as gravel for drain covers: 2.

## How sure it is
The checks and proofs below are about the plan as it's worked out. These parts, which they rely on, are
only tested:
- reading your plot and your options, and drawing the plan, its totals and the view
- measuring: distances, areas, angles, the gaps between walls, what lies inside an outline, mirroring,
  and which beds are nearest

**Checked on every run,** before anything is written. A plan that broke one of these rules would stop
the program, and it's proved that no such plan is drawn (src/rules.stet states the rules). That a plot
gets a plan at all, and that the plan has any beds, are only tested.
- Every entrance connects to every path. Paths connect if their center lines come within 2 cm.
- No path runs through a tree or a wall. Walls may narrow the way in from an entrance, so there only
  the center line has to stay inside them.
- After its first 0.6 m, the way in from an entrance passes between no walls that are less than 0.6 m
  apart, to within 2 mm.
- Every bed has a twin that is its mirror image, with the same flower and plants.
- Every bed is as wide as `--narrowest-bed` somewhere, to within 4 cm.
- No bed is outside the walls, or touches a path, a tree or a basin.
- No bed or its hedge overlaps a drain cover by more than 2 µm.
- Each bed has a different flower from the bed nearest to it, not counting its twin. If several are
  equally near, to within 5 cm, one that differs is enough.
- With a window, the axis passes through it, and is within the swing of square to its wall.

**Proved.**
- The hedge total equals the number of plant marks.
- No basin overlaps a drain cover by more than 1 µm.
- Each flower's row in the legend counts just that flower's beds and plants, and the rows add up to
  the totals. The rows' areas are only tested.
- Without `--bed-area`, the chosen pattern's beds cover at least 40% as much as the plainest pattern's,
  or else 40% of the ground that it's laid out on. Both patterns are measured after drain covers have
  taken their beds. It's only tested that the pattern is laid out on all the ground that paths reach,
  and that every bed which was measured ends up in the plan.

**Only tested,** mostly on random plots, including Ls, Ts and Us.
- No other axis mirrors over 1% more, give or take 0.3 m², on Ls, Ts and Us of up to 280 m. On six
  uneven plots of about 15 m, none mirrors 1.5 m² more.
- Nor does any other axis through the window, within the swing, on the same Ls, Ts and Us.
- The window gets the right wall, the right beds are hidden and hatched, and the two lines about the
  window are right. The key lists only what the plan has.
- The view is in true perspective. It draws nothing behind the eye, and takes in every other bed that
  isn't hidden. Where a line from the eye first meets a hedge, flowers, a wall or a tree, the view
  shows that. A door keeps its width, however many corners its wall is surveyed with.
- Drain covers take just the basins and the pairs of beds that overlap them, and the line about them
  is right. They change neither the axis, the mirrored area nor which beds are hidden, and change the
  pattern only to keep its 40%. Each is drawn where it lies, at its true size.
- Without drain covers, two of the examples get the same plan as before there were covers, byte for
  byte, and one the same view.
- Smaller widths are suggested only when the smallest would help.
- The cut-off ground is that which no path can reach, in woods and behind slits, and its figure is
  right. A plain court gets the same axis as it would alone, whatever is cut off behind it.
- Turning or flipping the plot doesn't change what's cut off, unless a path fits or misses by under
  1 cm, or two ways in tie.
- Wherever paths reach and leave room for a bed and its twin, there is one, if it would be 8 cm wider
  than `--narrowest-bed` and no drain cover takes it.
- Plants stand evenly on their own bed's hedge, which has no hole, and no two share a place.
- Beds that face each other across a path have different flowers.
- A tree in the open has a walk around it, and a basin at its mirror image unless a drain cover is
  there. No basin lies on a path, a tree, a wall or another basin.
- The SVG shows the plan's paths, outlines, colors and plants, and each cell of the legend is right.
- The way in from an entrance is the shortest straight one, even past a tree. It leads on through a
  porch, an alcove or a bent passage to a yard with more ground.
- Doors that each lead to the same court, when alone, are never refused together.
- A gap of 0.6 m is enough for a way in, wherever the plot lies, and a narrower one is named as the
  reason for a refusal.
- Bad plots are refused, and those with room for their paths get a plan.
- The plan is never saved over the plot.
