#!/bin/sh
# Runs README.md's examples and some odd inputs on the built program, $PROGRAM, in an empty folder.
set -eu

demo=$(dirname "$0")/../demo
turner() { "$PROGRAM" --table "$demo/blocks.table" "$@"; }

turner pack "$demo/cottage.txt" -o cottage.grid
turner pack "$demo/meadow.txt" -o meadow.grid
turner paste cottage.grid meadow.grid -t right -t mirror-x --at 1,1,0 --over weeds \
  -o village.grid > listed

diff - listed <<END
collision 4,1,2 door:2 stone
partner 4,2,2 door:9
no-mirror 2,1,3 spiral_tile:0
END

turner show village.grid > shown
sed -n '/y = 1/,/^$/p' shown > ground_floor
diff - ground_floor <<END
# y = 1
weeds planks planks planks planks . .
. planks bed:9 bed:1 planks sign:12 .
. planks . . stone rail:7 .
. planks . . planks rail:0 weeds
. planks planks planks planks rail:0 .

END

# Planks stand in for the spiral tile, and nothing else changes.
turner paste cottage.grid meadow.grid -t right -t mirror-x --at 1,1,0 --over weeds \
  --stand-in planks -o patched.grid > listed

diff - listed <<END
collision 4,1,2 door:2 stone
partner 4,2,2 door:9
replaced 2,1,3 spiral_tile:0 planks
END

turner show patched.grid > patched
sed 's/^\. planks \. \. planks rail:0 weeds$/. planks planks . planks rail:0 weeds/' shown |
  diff - patched

# The cottage is taken out again, and put back a little to the east, facing the other way.
box="--from 1,1,0 --to 5,3,4 --skip weeds --skip stone"
{
  turner copy village.grid $box -o house.grid
  turner erase village.grid $box -o bare.grid
  turner paste house.grid bare.grid -t half --at 2,1,0 --over weeds -o moved.grid
} > listed
test ! -s listed

turner show moved.grid > shown
sed -n '/y = 1/,/^$/p' shown > ground_floor
diff - ground_floor <<END
# y = 1
weeds . rail:0 planks planks planks planks
. . rail:0 planks . . planks
. . rail:9 . stone . planks
. . sign:4 planks bed:3 bed:11 planks
. . . planks planks planks planks

END

# An input may come through a pipe or standard input, unless that's a draft.
cat "$demo/cottage.txt" | turner pack /dev/stdin -o piped.grid
cmp cottage.grid piped.grid

draft=.out.19f79b1921bbcfff.saving~
cp cottage.grid $draft
status=0
turner turn /dev/stdin -o out < $draft 2> refusal || status=$?
test $status = 2
cmp cottage.grid $draft

# A hard link outlives the draft's own name.
ln cottage.grid .out.19f79b1921bbcfff-16.saving~
turner turn cottage.grid -o out
cmp cottage.grid piped.grid

# A list that can't be printed doesn't hide that the output was replaced.
echo 'stairs:9' > odd.txt
turner pack odd.txt -o odd.grid
box="odd.grid --from 0,0,0 --to 0,0,0"
for command in "paste odd.grid odd.grid --at 1,0,0" "turn odd.grid -t right" "copy $box" "erase $box"
do
  turner $command -o expected > listed
  test -s listed
  echo old > saved.grid
  status=0
  turner $command -o saved.grid > /dev/full 2> message || status=$?
  test $status = 3
  cmp expected saved.grid
  diff - message <<END
turner: saved.grid was saved, but the list is incomplete: "standard output": the disk is full
END
done

# A closed pipe ends it quietly. This list is longer than a pipe holds.
yes stairs:9 | head -n 100000 > odd.txt
turner pack odd.txt -o odd.grid
{ turner turn odd.grid -t right -o out 2> message || echo $? > status; } | head -n 1 > listed
test "$(cat status)" = 141
test ! -s message
