# Notes

## Open questions about the spec
- **How much does the first magnet get in a shortage?** The spec says that it is "filled first", so
  it is filled to the top before the next gets any. When two magnets are both close to their
  minimum, sharing the last flask could keep both cold for longer. The days of reserve suppose such
  sharing, so in a shortage a magnet can fall below its minimum before they have run out.
- **What is the protected reserve?** The spec gives no size. Here it is the liquid that has to stay
  in flasks to keep every magnet above its minimum for a number of days that the office chooses.
- **What is a shortage?** Here it is a day on which the flasks can't fill the magnets that are due
  and still hold the protected reserve.

## Rules that must always hold
1. Every litre is accounted for: what we started with or bought is liquid, gas, returned or lost.
2. We order, receive and pay for whole flasks, and never get more than a ration allows.
3. In a shortage, no magnet gets helium until every magnet nearer its minimum in days is full.
4. No magnet is left to fall below its minimum while there is liquid in the flasks to give it.
5. Optional experiments never draw on the protected reserve.
6. The same seed gives the same forecast, and every plan meets the same delays and breakdowns.
7. A plan that let a magnet fall below its minimum is never recommended, however cheap it is.
