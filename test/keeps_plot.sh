#!/bin/sh
# However the plot comes in, and whatever --out calls its file, the plan doesn't replace it.
set -eu

echo '{"boundary":[[0,0],[12,0],[12,16],[0,16]],"entrances":[[6,0]]}' > yard.json
survey=$(cat yard.json)
ln -s yard.json soft.json
ln yard.json hard.json

named() { "$PROGRAM" yard.json -o "$1"; }
redirected() { "$PROGRAM" - -o "$1" < yard.json; }
piped() { cat yard.json | "$PROGRAM" - -o "$1"; }

for way in named redirected piped; do
  for out in yard.json "$PWD/yard.json" soft.json hard.json; do
    status=0
    $way "$out" 2> message || status=$?
    if [ $status != 2 ] || [ "$(cat "$out")" != "$survey" ]; then
      echo "a $way plot wasn't kept from -o ${out##*/}"
      exit 1
    fi
  done

  # Another file is replaced, even if it's just as long, and a pipe is written without being read.
  tr 0 1 < yard.json > plan.svg
  $way plan.svg 2> message
  grep -q '<svg ' plan.svg
  $way /dev/stdout 2> message | cmp - plan.svg
done
