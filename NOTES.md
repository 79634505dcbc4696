# Notes

## Open questions
- SPEC.md gives no largest plot. Coordinates have to be from -200 to 200 m, since beds are traced on
  a 5 cm grid that is held in memory. That also catches a plot measured in centimeters.
- SPEC.md doesn't say what becomes of ground that has no mirror image, such as one wing of an
  uneven L. It is gravel, with a walk along its walls.

## Rules that must always hold
1. I can walk from every entrance to every path.
2. No path runs through a tree or a wall.
3. Every bed has a mirror twin. If one is too narrow to plant, both are gravel.
4. The hedge totals equal the plants marked on the plan.
5. No bed lies on a path, on a tree or outside my walls.
6. No other axis would mirror noticeably more of my ground.
