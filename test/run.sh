#!/bin/sh
# Runs the built program, $PROGRAM, in an empty folder.
set -eu

echo '{"boundary":[[0,0],[12,0],[12,16],[0,16]],"entrances":[[6,0]]}' > yard.json
"$PROGRAM" yard.json > /dev/null
"$PROGRAM" --help | grep -q usage
