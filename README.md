# Formal Garden Beds

This program designs a parterre for an uneven courtyard. A parterre is a formal pattern of low hedged
beds, meant to be seen from an upstairs window. You give the courtyard's walls, entrances and trees.
You get an SVG plan of mirrored beds and paths, with the flowers' colors, a dot for each hedge plant
and the totals to order.

## An example
The file examples/courtyard.json describes a courtyard with three entrances and two trees.

    {
      "boundary": [[0, 0], [21, 1], [22.5, 17], [19, 27], [2, 25.5], [-1, 12]],
      "entrances": [[10.5, 0.5], [21.9, 11], [5, 25.8]],
      "trees": [
        { "at": [5.5, 6.5], "radius": 0.7 },
        { "at": [18.5, 22], "radius": 0.9 }
      ]
    }

From the top of this project, build the program and run it.

    stet build
    tmp/main examples/courtyard.json -o plan.svg

It saves the plan as plan.svg, which you can open in a browser, and prints this line.

    30 beds, 1328 hedge plants

## How it designs a garden
The program first chooses the **axis**, which is the line that mirrors the most usable ground. It cuts
that ground with paths, and what's left between them becomes beds. Each bed has a **twin**, which is
its mirror image. A bed that is too narrow to plant becomes gravel, together with its twin.

- A **walk** is a path that follows the walls or goes around a tree.
- An **avenue** is a path that cuts across the ground, and an **alley** is a narrower one. A
  **clearing** is a round, paved place where they meet.
- A **court** is a stretch of open ground with room for paths. A gap that is too narrow for a path,
  such as a gate, parts one court from the next. A porch can be a small court of its own.
- A **way in** is a straight path from an entrance to a walk. Walls may narrow it to 0.6 m, so it gets
  through gaps that other paths don't.
- A **basin** is a round pool of water. It stands at a tree's mirror image, to balance the tree.
- Ground is **cut off** if it has room for a path, but no path reaches it.

A way in runs to the nearest walk. If that's in a porch or a passage, a second leads on to the largest
court that the entrance faces. The largest is the one with the most ground, whatever its shape.

## Describing your plot
A plot is a JSON file, or `-` for standard input. Lengths are in meters, and y points up the plan.
Coordinates run from -200 to 200 m. List the boundary's corners in order, in either direction. An
entrance is a point within 0.3 m of a wall. A tree's radius is the ground that it needs to itself, and
`trees` may be left out.

### The window
The plot may have `"window": { "at": [6, 0], "height": 4.5 }`, as examples/upstairs.json does. The
height is your eye's above the ground, from 2 to 30 m, and 4.5 if it's left out. The window is within
0.3 m of a wall, and is moved onto it. Of equally near walls, the first in the file is its wall.

The axis then runs through the window, square to its wall. With `--swing` it turns to mirror the most
usable ground, and a tie goes to the smaller turn. If it mirrors nothing that paths reach, the plan has
no beds.

A point is out of sight if, on the plan, the straight line to it from the window leaves the boundary or
passes through a tree's circle. A bed is hidden if more than half of its hedge plants are out of sight.
Each twin is judged alone. Hidden beds are still planted and counted, and the plan hatches them.

With `--view`, the program draws the garden in true perspective from your eye, looking along the axis
and tilted down. The view takes in every bed that isn't hidden or behind you, so a low window on a wide
garden gives a stretched picture. Hedges are 0.4 m high, and walls are 2.5 m.

### Drain covers
The plot may have `"drains": [{ "at": [17, 3], "radius": 0.3 }]`. The radius is above 0 and at most
2 m, and 0.3 if it's left out. A cover's center is inside the boundary or on it. Covers may overlap
each other, a tree or a wall. The plan and the view show each as an iron-gray disc, at its true size.

A bed that would overlap a cover, hedge included, is left as gravel, and so is its twin. A basin that
would overlap one is left out. Only touching isn't overlapping. Paths and clearings may run over a
cover, and it doesn't move the axis, change the mirrored area or block your sight. The pattern stays
as it is too, unless the covers would leave it short of the 40% that is described below.

## Options
| Option | Meaning | Range | Default |
|-|-|-|-|
| `-o FILE` | where to save the plan or the view | | print it |
| `--path-width M` | the width of avenues and walks; alleys are 60% of it | 0.6 to 5 | 1 |
| `--narrowest-bed M` | a bed that is nowhere this wide, hedges included, becomes gravel | 0.5 to 5 | 0.9 |
| `--bed-area M2` | roughly the area of a bed with its share of path | 4 to 10000 | suits the plot |
| `--spacing M` | the distance between hedge plants | 0.15 to 0.6 | 0.25 |
| `--swing DEG` | how far the axis may turn about the window, either way | 0 to 60 | 0 |
| `--view` | draw the garden from the window, in place of the plan | | |

Without `--bed-area`, the beds cover at least 40% of what they would in the plainest pattern, which
is that of `--bed-area 10000`. If the size that suits the plot falls short of that, it's raised by a
quarter at a time until it doesn't. That holds both before and after drain covers take their beds from
each pattern. A `--bed-area` that you give is used however little it plants.

## Messages and exit codes
Messages go to standard error. The first line gives the numbers of beds and plants. Any of these lines
may follow it, in this order.

1. If 5 m² or more is cut off, a line says how much.
2. If no bed fits, a line says so. It suggests smaller widths only if `--path-width 0.6` and
   `--narrowest-bed 0.5` together would give a bed.
3. If the window's axis mirrors under 75% of what could be mirrored without the window, a line gives
   both areas.
4. If any beds are hidden from the window, a line says how many.
5. If drain covers cost any beds, a line says how many, twins included.

The program exits with 1 if the plot is invalid, it has no room for a path, its entrances can't be
joined, or a way in is blocked or narrower than 0.6 m. Such a refusal suggests a smaller `--path-width`
only if 0.6 would give the plot room for a path, give the blocked entrance a way in, or join the two
entrances.

It exits with 2 for a bad option, or a file that it can't read or write. `--view` and `--swing`, even
`--swing 0`, are bad options if the plot has no window.

## Limits
- A door in the side of a narrow passage may lead only to the passage's nearer end.
- A way in may pass between a wall and a tree's circle with only half a path's width.
- If two doors in one porch face different courts, the larger is reached, and the smaller is reported
  as cut off.
- A gate that only the avenue fits isn't a way in, so a door on each side of it may be refused. Such a
  gate is under 1 cm wider than `--path-width`.
- Heights play no part in which beds are hidden, so a high window is taken to see no more than a low
  one. They do count in the view, so it may show a hidden bed over a wall.
- Beds behind your eye aren't in the view, and no message says so. Some or all of them may be there,
  since the axis may swing toward them, or the window may be on a corner that juts into the plot.
- If drain covers would leave the pattern short of its 40%, it changes with no further message, and
  only the new pattern's lost beds are counted.
- A cover's center may not be outside the boundary even by a millimeter. On a slanted wall, round it
  inward.

## What is proved, and what is only tested
The checks and proofs are about the plan as it's worked out. They rely on two things that are only
tested. One is reading your plot and your options, and drawing the plan, its totals and the view. The
other is measuring: distances, areas, angles, the gaps between walls, what lies inside an outline,
mirroring, and which beds are nearest.

### Checked on every run
These rules are checked before anything is written. A plan that broke one would stop the program, and
it's proved that no such plan is drawn. src/rules.stet states them.
- Every entrance connects to every path. Paths connect if their center lines come within 2 cm.
- No path runs through a tree or a wall. Walls may narrow the way in from an entrance, so there only
  the center line has to stay inside them.
- After its first 0.6 m, the way in from an entrance passes between no walls that are less than 0.6 m
  apart, to within 2 mm.
- Every bed has a twin that is its mirror image, with the same flower and plants.
- Every bed is as wide as `--narrowest-bed` somewhere, to within 4 cm.
- No bed is outside the walls, or touches a path, a tree or a basin.
- No bed or its hedge overlaps a drain cover by more than 2 µm.
- Each bed has a different flower from the bed nearest to it, not counting its twin. If several are
  equally near, to within 5 cm, one that differs is enough.
- With a window, the axis passes through it, and is within the swing of square to its wall.

### Proved
- The hedge total equals the number of plant marks.
- Each flower's row in the legend counts just that flower's beds and plants, and the rows add up to
  the totals. The rows' areas are only tested.
- No basin overlaps a drain cover by more than 1 µm.
- Without `--bed-area`, the chosen pattern's beds cover at least 40% as much as the plainest pattern's,
  or else 40% of the ground that it's laid out on. Both patterns are measured after drain covers have
  taken their beds. It's only tested that the pattern is laid out on all the ground that paths reach,
  and that every bed which was measured ends up in the plan.

### Only tested
Everything else is only tested, mostly on random plots, including Ls, Ts and Us. That includes whether
a plot gets a plan at all, and whether the plan has any beds. The tests follow the steps of a design.

1. **The plot.** Bad plots are refused, and those with room for their paths get a plan. The window
   gets the right wall.
2. **The ways in.** A way in is the shortest straight one, even past a tree. It leads on through a
   porch, an alcove or a bent passage to a court with more ground. A gap of 0.6 m is enough for it,
   wherever the plot lies, and a narrower one is named as the reason for a refusal. Doors that each
   lead to the same court, when alone, are never refused together.
3. **The cut-off ground.** It's the ground that no path can reach, in woods and behind slits, and a
   plain court gets the same axis whatever is cut off behind it. Turning or flipping the plot doesn't
   change what's cut off, unless a path fits or misses by under 1 cm, or two ways in tie.
4. **The axis.** On Ls, Ts and Us of up to 280 m, no other axis mirrors over 1% more, give or take
   0.3 m². With a window, no other within the swing does. On six uneven plots of about 15 m, none
   mirrors 1.5 m² more.
5. **The beds.** Wherever paths reach and leave room for a bed and its twin, there is one, if it would
   be 8 cm wider than `--narrowest-bed` and no drain cover takes it. Beds that face each other across a
   path have different flowers. Plants stand evenly on their own bed's hedge, which has no hole, and no
   two share a place. The right beds are hidden from the window.
6. **The trees and basins.** A tree in the open has a walk around it, and a basin at its mirror image
   unless a drain cover is there. No basin lies on a path, a tree, a wall or another basin.
7. **The drain covers.** They take just the basins and the pairs of beds that overlap them. They change
   neither the axis, the mirrored area nor which beds are hidden, and change the pattern only to keep
   its 40%. Each is drawn where it lies, at its true size.
8. **The plan.** It shows the paths, outlines, colors, plants and hatching that were worked out. Each
   cell of the legend is right, and the key lists only what the plan has. The plans of two examples,
   and one view, are compared with known fingerprints.
9. **The view.** It's in true perspective. It draws nothing behind the eye, and takes in every other
   bed that isn't hidden. Where a line from the eye first meets a hedge, flowers, a wall or a tree, the
   view shows that. A door keeps its width, however many corners its wall is surveyed with.
10. **The messages and the file.** The figures in each message are right, and smaller widths are
    suggested only when the smallest would help. The plan is never saved over the plot.
