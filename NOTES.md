# Notes

## Rules that must always hold
1. Every roll that a customer is promised or sent is within tolerance of the sample that they
   approved, and of every roll in their previous delivery of that shade.
2. No length of cloth is promised twice.
3. If matching cloth runs short, I'm told exactly how much is missing. I'm never told that it's
   short while a matching roll is free.
4. The sample and the tolerance stay put while an order is open, and for good after a delivery.
5. A confirmed shipment is never changed or forgotten.
6. A command is saved whole or not at all, even if the power fails or two people work at once.
7. A customer has one approved sample and one history for each shade, and no two orders share a code.
8. If I name the rolls that left, just those are recorded, or nothing is.
9. `pick` never changes an order's rolls without saying so.
10. A regular is warned just when matching cloth, less what others may take, won't cover their open
    orders and one more.
11. An order with a limit is never promised or sent more than that, counting all its deliveries.
12. Cutting neither makes nor loses cloth: a piece and its rest add up to the roll, with its color and
    fabric, and releasing gives the whole roll back.
13. Only `amend` changes an order's length, and nothing changes its percentage.
14. `amend` leaves every other order, and its rolls, as they were.
15. A refused `amend` changes nothing.
16. A picking list, however long, says CAUTION just when one of its rolls is beyond the tolerance from
    another on it, or from one already shipped for that order.
17. A new piece never gets an earlier piece's code.
18. A correction changes a sample's fabric only when I ask.

## Other rules
- The difference between two colors is the straight distance between them in CIELAB (ΔE\*ab, 1976).
  One that equals the tolerance matches. Printed differences are rounded up.
- The rolls of one delivery needn't be within tolerance of one another. The closest group that's found
  is preferred, and if two of its rolls are beyond the tolerance, the picking list says CAUTION. That
  isn't a shortage. The search needn't find the closest group there is.
- The CAUTION about rolls already sent for the order gives the largest difference from any of them. It
  follows the `Picked` line and any line on how the rolls differ from one another, and precedes CUT,
  LATER, SHORT and PICK AGAIN. It changes neither the rolls that are chosen nor the exit code.
- An order may get more than it asked for, and a closer color counts for more than a smaller surplus.
  A limit makes no difference to which rolls are chosen.
- An order's limit is its length plus the `--over` percentage, rounded down to 0.01 m. An order with
  no limit is never cut.
- If the chosen rolls would take an order beyond its limit, the longest is cut, or of equals the first
  in sorted order, so that the order gets exactly what it still needs. Reaching the limit needs no
  cut, and a short pick is never cut. No piece or rest is too short to be made.
- The piece's code is its roll's, a slash, and the lowest number from 1 that `add-roll` would accept
  and that no earlier piece had, for any order or length, even if the roll was removed and entered again.
  The rest keeps the roll's code. The piece stands in its roll's place in every report and for `ship`.
- Until it ships, a cut is only planned. The whole roll is held, and `add-roll` and `remove-roll` refuse
  both codes. `release` and `cancel` free the roll whole. `add-roll` then accepts the piece's code, since
  it may really have been cut. Once it has shipped, the rest is an ordinary free roll.
- An amended order keeps its code, its place among the orders and its picked rolls, even if fewer would
  do. If they no longer cover it, it's short like any other. Its limit, `Usual order` and the warnings
  follow the new length, and it's still one order, so it makes nobody a regular.
- `amend` gives the first of these refusals that applies: there's no such open order, the new length
  isn't more than what has shipped, a cut is planned for it, or what's shipped and picked is beyond the
  new limit. The same length again is allowed, but not while a cut is planned.
- A customer has one picked order for each shade at a time, since whichever ships first is the
  other's previous delivery. A partial shipment counts as a previous delivery too.
- The missing length is what's still to ship, less all the matching rolls that are free or promised to
  that order. The rest of a planned cut isn't free, so it doesn't count, and doesn't lead to PICK AGAIN.
- A short order's `pick` and `list` have a LATER line for each such rest that matches the sample and
  the last shipment. They're sorted by roll, just before the SHORT or PICK AGAIN line.
- `list` refuses an order that has no rolls, even a short one. `pick` shows its LATER lines.
- A short order keeps the rolls that it was given. Picking it again chooses afresh, and may swap
  them. Picking a covered order again changes nothing.
- When `pick` adds or drops rolls of an order that had some, its first line says that the earlier list
  is VOID, and names any rolls to put back, sorted. A roll that's to be cut isn't one of those. `list`
  never prints that line, so if the output is lost, it goes to standard error. A released order has no
  rolls, so its next pick has no such line.
- `ship` refuses roll codes that aren't exactly the picked rolls, even with `--partial`, and names
  each that differs. A repeated code counts once. Its other refusals come first.
- `list` ends a short order's list with its SHORT line, or with PICK AGAIN once more matching cloth
  is free. It exits with 0 either way.
- Cloth goes to whichever order is picked first.
- A regular has ordered a shade twice or more. Their `Usual order` is the longest of their last three.
- `Matching` counts a free roll for every customer whom it matches. A covered pick counts as the
  previous delivery. While a pick is short, the last shipment does, whatever the pick holds.
- `stock` and the warnings count the rest of a planned cut as a free roll, for every line.
- Every other line of `stock`, regular or not, may take the smaller of its `To pick` and the length of
  the rolls in both lines' `Matching`. `For others` is the sum, but at most the length of the rolls
  that the line shares with any other that has something to pick. That holds whether or not an
  order has a limit, though one for 10 m with no limit can take a roll of 100 m.
- A regular's `Low by` is `To pick` plus `Usual order` plus `For others`, less `Matching`, if that's
  above 0. Their warning gives `For others` unless it's 0.
- A command that changes the records prints the warnings that are new or different, whoever they're
  about. `stock` prints them all. They go to standard error, and don't change the exit code.
- A command that creates the file says so on standard error, with the file's name as it was given.
- A roll matches only a sample of the same fabric. One with no fabric matches only a sample with none.
- Case, invisible characters and extra spaces don't matter in any name or code, and i, ı, İ and I are
  one letter. So İ5 is refused if there's a roll I5. Accents and punctuation do matter. Rolls, orders
  and fabrics print in capitals.
- The direction marks U+200E, U+200F, U+061C, U+202A to U+202E and U+2066 to U+2069 are dropped from
  every typed name and code, so they're neither saved nor printed. One that's blank without them, or
  has a tab or a newline, exits with 2.
- If an older file has two names or codes that differ only in those ways, they stay separate, and
  each is reached by its own spelling.
- A shipped roll's code can't be used again. An order that's canceled before any shipment is
  forgotten, so its code can, and it doesn't count toward being a regular.
- A shipment can't be undone, and there are no returns. A new sample needs a new shade name.
- L\* is from 0 to 100, a\* and b\* from -200 to 200, a tolerance and `--over` from 0 to 100, and a
  length from 0.01 to 1,000,000 m. A typed number with a third decimal place, even 0, or with an
  exponent is rejected.
