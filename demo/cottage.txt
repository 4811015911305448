# A cottage with its door on the south, and a rail that curves away from the doorstep.
planks planks  planks  planks        planks
planks bed:10  .       spiral_tile:0 planks
planks bed:2   .       .             planks
planks planks  door:3  planks        planks
.      sign:0  rail:9  rail:1        rail:1

planks planks  planks  planks        planks
planks .       .       .             planks
planks .       .       .             planks
planks planks  door:8  planks        planks
.      .       .       .             .

stairs:2 stairs:2 stairs:2 stairs:2 stairs:2
log:1    log:1    log:1    log:1    log:1
log:1    log:1    log:1    log:1    log:1
stairs:3 stairs:3 stairs:3 stairs:3 stairs:3
.        .        .        .        .
