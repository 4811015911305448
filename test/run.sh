#!/bin/sh
# Runs README.md's example on the built program, $PROGRAM, in an empty folder.
set -eu

demo=$(dirname "$0")/../demo
turner() { "$PROGRAM" --table "$demo/blocks.table" "$@"; }

turner pack "$demo/cottage.txt" -o cottage.grid
turner pack "$demo/meadow.txt" -o meadow.grid
turner paste cottage.grid meadow.grid -t right -t mirror-x --at 1,1,0 --over weeds \
  -o village.grid > listed

diff - listed <<END
collision 4,1,2 door:2 stone
partner 4,2,2 door:9
no-mirror 2,1,3 spiral_tile:0
END

turner show village.grid > shown
sed -n '/y = 1/,/^$/p' shown > ground_floor
diff - ground_floor <<END
# y = 1
weeds planks planks planks planks . .
. planks bed:9 bed:1 planks sign:12 .
. planks . . stone rail:7 .
. planks . . planks rail:0 weeds
. planks planks planks planks rail:0 .

END
