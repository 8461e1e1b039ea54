# Notes

## Open questions
The brief leaves these open. Each has the answer that the program uses until the owner gives another.

1. **Which color formula does the mill's contract use?** The three measurements are taken as CIELAB
   L\*, a\* and b\*, and a difference is the straight distance between two colors (ΔE\*ab, 1976).
   CMC and CIEDE2000 would accept different rolls.
2. **What is the shade of a delivery of several rolls?** A new roll has to be within tolerance of
   every one of them, which is stricter than matching their average.
3. **Must the rolls of one delivery be within tolerance of one another?** The brief guarantees only
   the sample and the previous delivery. So the closest group is preferred, and if two of its rolls
   are still further apart than the tolerance, the picking list says so. It isn't a shortage.
4. **May a roll be cut?** No, since no roll is promised twice. An order may get more than it asked
   for, and a closer color counts for more than a smaller surplus.
5. **Who is a regular customer, and when is their stock running out?** One who has ordered a shade
   twice or more. It's running out when the free matching rolls wouldn't cover their open orders and
   then one more, as long as the longest of their last three.

## Rules that must always hold
1. Every roll that a customer is promised or sent is within tolerance of the sample that they
   approved, and of every roll in their previous delivery of that shade.
2. No roll is promised twice.
3. If matching cloth runs short, I'm told exactly how much is missing. I'm never told that it's
   short while a matching roll is free.
4. The sample and the tolerance stay put while an order is open, and for good after a delivery.
5. A confirmed shipment is never changed or forgotten.
6. A command is saved whole or not at all, even if the power fails or two people work at once.
