# Notes

## Open questions
The brief leaves these open. Each has the answer that the program uses until the owner gives another.

1. **Which color formula does the mill's contract use?** The three measurements are taken as CIELAB
   L\*, a\* and b\*, and a difference is the straight distance between two colors (ΔE\*ab, 1976).
   CMC and CIEDE2000 would accept different rolls.
2. **What is the shade of a delivery of several rolls?** A new roll has to be within tolerance of
   every one of them, which is stricter than matching their average.
3. **Must the rolls of one delivery be within tolerance of one another?** The brief guarantees only
   the sample and the previous delivery. So the closest group is preferred, and if two of its rolls
   are still further apart than the tolerance, the picking list says so. It isn't a shortage.
4. **May a roll be cut?** No, since no roll is promised twice. An order may get more than it asked
   for, and a closer color counts for more than a smaller surplus.
5. **Who is a regular customer, and when is their stock running out?** One who has ordered a shade
   twice or more. It's running out when the free matching rolls wouldn't cover their open orders and
   then one more, as long as the longest of their last three.

## Rules that must always hold
1. Every roll that a customer is promised or sent is within tolerance of the sample that they
   approved, and of every roll in their previous delivery of that shade.
2. No roll is promised twice.
3. If matching cloth runs short, I'm told exactly how much is missing. I'm never told that it's
   short while a matching roll is free.
4. The sample and the tolerance stay put while an order is open, and for good after a delivery.
5. A confirmed shipment is never changed or forgotten.
6. A command is saved whole or not at all, even if the power fails or two people work at once.
7. A customer has one approved sample and one history for each shade, and no two orders share a code.

## Other rules
- A difference that equals the tolerance matches. Printed differences are rounded up.
- A customer has one picked order for each shade at a time, since whichever ships first is the
  other's previous delivery. A partial shipment counts as a previous delivery too.
- The missing length is what's still to ship, less all the matching rolls that are free or promised to
  that order.
- A short order keeps the rolls that it was given. Picking it again chooses afresh, and may swap
  them. Picking a covered order again changes nothing.
- `list` ends a short order's list with its SHORT line, or with PICK AGAIN once more matching cloth
  is free. It exits with 0 either way.
- Cloth goes to whichever order is picked first. The stock figures count a free roll for every
  customer whom it matches, and they take a pick as the previous delivery. While a pick is short,
  they count only cloth that matches the last shipment too.
- A command that changes the records prints the warnings that are new or different. `stock` prints
  them all. They go to standard error, and don't change the exit code.
- A roll matches only a sample of the same fabric. One with no fabric matches only a sample with none.
- Case, invisible characters and extra spaces don't matter in any name or code, and i, ı, İ and I are
  one letter. Accents and punctuation do matter. Rolls, orders and fabrics print in capitals.
- If an older file has two names or codes that differ only in those ways, they stay separate, and
  each is reached by its own spelling.
- A shipped roll's code can't be used again. An order that's canceled before any shipment is
  forgotten, so its code can, and it doesn't count toward being a regular.
- A shipment can't be undone, and there are no returns. A new sample needs a new shade name.
- L\* is from 0 to 100, a\* and b\* from -200 to 200, a tolerance from 0 to 100, and a length from
  0.01 to 1,000,000 m. A third decimal place is rejected, not rounded.
