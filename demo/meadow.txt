# Grass, with some weeds and a boulder on it.
grass grass grass grass grass grass grass
grass grass grass grass grass grass grass
grass grass grass grass grass grass grass
grass grass grass grass grass grass grass
grass grass grass grass grass grass grass

weeds . .     . .     . .
.     . weeds . .     . .
.     . .     . stone . .
.     . .     . .     . weeds
.     . .     . .     . .

. . . . . . .
. . . . . . .
. . . . . . .
. . . . . . .
. . . . . . .

. . . . . . .
. . . . . . .
. . . . . . .
. . . . . . .
. . . . . . .
