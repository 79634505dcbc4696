#!/bin/sh
# Runs the built program, $PROGRAM, in an empty folder.
set -eu

# Draws a plot, and checks that the summary and the legend both count the plants that are marked.
draw() {
  "$PROGRAM" "$@" -o plan.svg 2> summary
  marked=$(grep -c 'class="plant"' plan.svg)
  grep -q " $marked hedge plants" summary
  grep -q "id=\"plants-total\".*>$marked<" plan.svg
}

echo '{"boundary":[[0,0],[12,0],[12,16],[0,16]],"entrances":[[6,0]]}' > yard.json
draw yard.json
"$PROGRAM" - < yard.json | cmp - plan.svg

# The largest plot. Its entrance puts the axis on a diagonal, which takes the largest grid.
cat > park.json <<END
{"boundary": [[-200,-200], [200,-200], [200,200], [-200,200]], "entrances": [[-200,-200]],
 "trees": [{"at": [50,50], "radius": 3}]}
END
draw park.json
draw park.json --bed-area 4 --path-width 0.6 --narrowest-bed 0.5 --spacing 0.15

# The same, with a tree that cuts off a corner.
sed 's/\[50,50\], "radius": 3/[190,190], "radius": 10/' park.json > corner.json
draw corner.json
grep -q 'No path reaches about 21 m²' summary

# The same, from a window in a corner, with the widest swing. Its view has the same messages.
sed 's/"trees"/"window": {"at": [200,200], "height": 30}, "trees"/' park.json > window.json
draw window.json --swing 60
grep -q 'Hidden from the window' summary
"$PROGRAM" window.json --swing 60 --view -o view.svg 2> view_summary
cmp summary view_summary
grep -q "^$(grep -c 'class="bed"' view.svg) beds" summary

# The same, with 3,000 drain covers all over it, in the finest pattern and in the view.
drains=$(awk 'BEGIN {
  for (i = 0; i < 3000; i++) printf "%s{\"at\":[%d,%d]}", (i ? "," : ""), i % 401 - 200, i * 37 % 397 - 198
}')
sed "s/\"trees\"/\"drains\": [$drains], \"trees\"/" window.json > drains.json
draw drains.json --swing 60 --bed-area 4 --path-width 0.6 --narrowest-bed 0.5 --spacing 0.15
grep -q 'Beds left as gravel for drain covers' summary
[ "$(grep -c 'class="drain"' plan.svg)" -eq 3000 ]
"$PROGRAM" drains.json --swing 60 --view | grep -c 'class="drain"' > /dev/null

"$PROGRAM" --help | grep -q usage
