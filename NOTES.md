# Notes

## Open questions
The brief leaves these open. Each has the answer that the program uses until the owner gives another.

1. **Which color formula does the mill's contract use?** The three measurements are taken as CIELAB
   L\*, a\* and b\*, and a difference is the straight distance between two colors (ΔE\*ab, 1976).
   CMC and CIEDE2000 would accept different rolls.
2. **What is the shade of a delivery of several rolls?** A new roll has to be within tolerance of
   every one of them, which is stricter than matching their average.
3. **Must the rolls of one delivery be within tolerance of one another?** The brief guarantees only
   the sample and the previous delivery. So the closest group is preferred, and if two of its rolls
   are still further apart than the tolerance, the picking list says so. It isn't a shortage.
4. **May a roll be cut?** No, since no roll is promised twice. An order may get more than it asked
   for, and a closer color counts for more than a smaller surplus.
5. **Who is a regular customer, and when is their stock running out?** One who has ordered a shade
   twice or more. It's running out when the free matching rolls wouldn't cover their open orders and
   then one more, as long as the longest of their last three.
6. **Should customers who match the same cloth share it in the stock figures?** Each counts all of
   it. So if three regulars have 100 m each on order and 150 m matches them all, there's no warning
   until a pick takes it. Sharing it would warn sooner, but needs a rule for who comes first.
7. **Should a short pick count as the previous delivery in the stock figures?** It does. So a short
   pick of one odd roll can give the warning "0.00 m matches", while a new lot that would cover the
   order on the next pick is in stock.
8. **Should `ship` ask which rolls left?** It records those that are picked now. If a short order is
   picked again after its list was printed, the rolls may be swapped, and nothing says that the old
   list is void. Someone who sends the old rolls leaves the wrong ones on record, and the sent ones free.
9. **Is the search for a close group good enough, and quick enough?** If an order needs all of the
   largest group that's within tolerance of one another, up to one pick in four gets a CAUTION that
   could have been avoided. A full search would be slower, and an order of thousands of rolls already
   keeps other changes waiting. Trying fewer groups would speed that up, and miss more.
10. **Should the first command in a folder start new records without saying so?** It does. So
    `add-roll` or `approve` in the wrong folder starts a second shade.json, which knows nothing of
    the first one's deliveries and promises.
11. **Does the mill tell names or codes apart only by the dot on an i?** It's taken not to, so that
    Turkish capitals match. So Kir and Kır are one customer, and İ5 is refused if there's a roll I5.

## Rules that must always hold
1. Every roll that a customer is promised or sent is within tolerance of the sample that they
   approved, and of every roll in their previous delivery of that shade.
2. No roll is promised twice.
3. If matching cloth runs short, I'm told exactly how much is missing. I'm never told that it's
   short while a matching roll is free.
4. The sample and the tolerance stay put while an order is open, and for good after a delivery.
5. A confirmed shipment is never changed or forgotten.
6. A command is saved whole or not at all, even if the power fails or two people work at once.
7. A customer has one approved sample and one history for each shade, and no two orders share a code.

## Other rules
- A difference that equals the tolerance matches. Printed differences are rounded up.
- A customer has one picked order for each shade at a time, since whichever ships first is the
  other's previous delivery. A partial shipment counts as a previous delivery too.
- The missing length is what's still to ship, less all the matching rolls that are free or promised to
  that order.
- A short order keeps the rolls that it was given. Picking it again chooses afresh, and may swap
  them. Picking a covered order again changes nothing.
- `list` ends a short order's list with its SHORT line, or with PICK AGAIN once more matching cloth
  is free. It exits with 0 either way.
- Cloth goes to whichever order is picked first. The stock figures count a free roll for every
  customer whom it matches, and they take a pick as the previous delivery. While a pick is short,
  they count only cloth that matches the last shipment too.
- A command that changes the records prints the warnings that are new or different. `stock` prints
  them all. They go to standard error, and don't change the exit code.
- A roll matches only a sample of the same fabric. One with no fabric matches only a sample with none.
- Case, invisible characters and extra spaces don't matter in any name or code, and i, ı, İ and I are
  one letter. Accents and punctuation do matter. Rolls, orders and fabrics print in capitals.
- If an older file has two names or codes that differ only in those ways, they stay separate, and
  each is reached by its own spelling.
- A shipped roll's code can't be used again. An order that's canceled before any shipment is
  forgotten, so its code can, and it doesn't count toward being a regular.
- A shipment can't be undone, and there are no returns. A new sample needs a new shade name.
- L\* is from 0 to 100, a\* and b\* from -200 to 200, a tolerance from 0 to 100, and a length from
  0.01 to 1,000,000 m. A third decimal place is rejected, not rounded.
