A PLEA FOR THE COMMON WELL

Neighbours, it is now seven yeares since the well at the market cross was
shut up, and a lock set upon it by those who never carried a pail. We were
told that the water was foul, and that a better should be brought us in
pipes before the harvest.

The harvest is come and gone seven times. The pipes lie yet in the
Alderman's yard, where his geese have nested in them, and the poore walk two
miles to the river, or pay a penny for that which their fathers had freely.

I aske no more then this: that the lock be taken off to day, and the water
tried by any honest man. If it be foul, let me be the first to drink it.
