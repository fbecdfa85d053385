A PLEA FOR THE COMMON WELL

Neighbours, it is now seven years since the well at the market cross was
shut up, and a lock set upon it by those who never carried a pale. We were
told that the water was foul, and that a better should be brought us in

[page 2 missing]

I ask no more then this: that the lock be taken off to day, and the water
tried by any honest man. If it be foul, let me be the last to drink it.
