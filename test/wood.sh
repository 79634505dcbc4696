#!/bin/sh
# Tries the ways in, and the advice, on nearly the largest plot: 1,000 trees behind a porch.
set -eu

# A door that faces the gate leads on to the wood.
trees=$(awk 'BEGIN {
  for (i = 0; i < 1000; i++) printf "%s{\"at\":[%d,%d],\"radius\":0.5}", (i ? "," : ""), i % 371 - 185, i * 37 % 367 - 180
}')
cat > wood.json <<END
{"boundary": [[-200,-190], [-0.45,-190], [-0.45,-191], [-6,-191], [-6,-200], [6,-200], [6,-191],
  [0.45,-191], [0.45,-190], [200,-190], [200,200], [-200,200]],
 "entrances": [[0,-200], [0,200]], "trees": [$trees]}
END
"$PROGRAM" wood.json -o plan.svg 2> summary
grep -q '^[1-9][0-9][0-9][0-9]* beds' summary

# One that doesn't is refused with the other, and alone has no room for wide beds.
sed 's/\[0,-200\]/[6,-195]/' wood.json > apart.json
if "$PROGRAM" apart.json 2> summary; then exit 1; fi
grep -q 'entrance 1 and entrance 2; try a smaller --path-width' summary
sed 's/, \[0,200\]\]/]/' apart.json | "$PROGRAM" - --narrowest-bed 5 -o plan.svg 2> summary
grep -q 'No bed fits where the paths reach. Try' summary
