A PLEA FOR THE COMMON WELL

Neighbours, it is now seven years since the well at the market cross was
shut up, and a great lock set upon it by those who never carried a pail. We
were told that the water was foul, and that a better should be brought us in
pipes before the harvest.

The harvest is come and gone seven times. The pipes lie yet in the
Alderman's yard, and the poor walk two miles to the river, or pay a penny
for that which their fathers freely had.

I ask no more then this: that the lock be taken off today, and the water
tried by any honest man. If it be foul, let me be the first to drink it.
