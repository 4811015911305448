# How each kind of block records its direction. Kind 0 is always air.

kind 1 stone
kind 2 grass
kind 5 planks
kind 31 weeds

kind 17 log
  0 +upright
  1 east west
  2 north south

kind 53 stairs
  0 east
  1 west
  2 south
  3 north
  4 east +top
  5 west +top
  6 south +top
  7 north +top

kind 67 stone_stairs like stairs

# The lower half says which way the door faces, and the upper half has the hinge.
kind 64 door
  0 east joins:up
  1 south joins:up
  2 west joins:up
  3 north joins:up
  8 left joins:down
  9 right joins:down

kind 26 bed
  0 +foot joins:south
  1 +foot joins:west
  2 +foot joins:north
  3 +foot joins:east
  8 +head joins:north
  9 +head joins:east
  10 +head joins:south
  11 +head joins:west

# An object can be any size. A pillar is as tall as you stack it, and a well is two cells by two.
kind 155 pillar
  0 joins:up
  1 joins:up joins:down
  2 joins:down

kind 118 well
  0 joins:east joins:south
  1 joins:west joins:south
  2 joins:west joins:north
  3 joins:east joins:north

kind 66 rail
  0 north south
  1 east west
  2 rises:east
  3 rises:west
  4 rises:north
  5 rises:south
  6 south east
  7 south west
  8 north west
  9 north east

kind 63 sign
  0 south
  1 south-southwest
  2 southwest
  3 west-southwest
  4 west
  5 west-northwest
  6 northwest
  7 north-northwest
  8 north
  9 north-northeast
  10 northeast
  11 east-northeast
  12 east
  13 east-southeast
  14 southeast
  15 south-southeast

# Its spiral only winds to the right, so it has no mirrored form.
kind 235 spiral_tile
  0 south right
  1 west right
  2 north right
  3 east right

# A desk is two cells wide, with its drawers on the right. It has no mirrored form either.
kind 200 desk
  0 north joins:east
  1 east joins:south
  2 south joins:west
  3 west joins:north
  4 north +drawers joins:west
  5 east +drawers joins:north
  6 south +drawers joins:east
  7 west +drawers joins:south
