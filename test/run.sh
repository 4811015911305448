#!/bin/sh
# Tries the built program, $PROGRAM, in an empty folder.
set -eu

printf 'kind 1 log\n0 east west\n1 north south\n' > table
printf '# y = 0\nlog:0 .\n' > hut.txt
"$PROGRAM" pack hut.txt --table table -o hut
"$PROGRAM" show hut --table table > shown
diff hut.txt shown
