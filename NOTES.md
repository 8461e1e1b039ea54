# Notes

## Rules that must always hold
1. Every roll that a customer is promised or sent is within tolerance of the sample that they
   approved, and of every roll in their previous delivery of that shade.
2. No length of cloth is promised twice.
3. If matching cloth runs short, I'm told exactly how much is missing. I'm never told that it's
   short while a matching roll is free.
4. The sample and the tolerance stay put while an order is open, and for good after a delivery. Before
   that, a correction changes the fabric only when I ask.
5. A confirmed shipment is never changed or forgotten.
6. A command is saved whole or not at all, even if the power fails or two people work at once.
7. A customer has one approved sample and one history for each shade, and no two orders share a code.
8. If I name the rolls that left, just those are recorded, or nothing is.
9. `pick` never changes an order's rolls without saying so.
10. A regular is warned just when matching cloth, less what others may take, won't cover their open
    orders and one more.
11. An order with a limit is never promised or sent more than that, counting all its deliveries.
12. Cutting neither makes nor loses cloth: a piece and its rest add up to the roll, with its color and
    fabric, and releasing gives the whole roll back.
13. Only `amend` changes an order's length, and it leaves every other order, and its rolls, as they
    were. A refused one changes nothing. No command changes an order's percentage.
14. A picking list, however long, says CAUTION just when one of its rolls is beyond the tolerance from
    another on it, or from one already shipped for that order.
15. A new piece never gets an earlier piece's code, even if its roll was removed and entered again. It
    gets its roll's code, a slash, and the lowest number from 1 that makes a code that no piece has had
    and that `add-roll` would accept.

## Other rules
### Matching and picking
- The difference between two colors is the straight distance between them in CIELAB (ΔE\*ab, 1976).
  One that equals the tolerance matches. A printed difference is the largest between the rolls that are
  compared, rounded up.
- A roll matches only a sample of the same fabric. One with no fabric matches only a sample with none.
- `pick` prefers the closest group that it finds, whatever the order's limit. An order may get more
  than it asked for, and a closer color counts for more than a smaller surplus.
- Cloth goes to whichever order is picked first. A customer has one picked order for each shade at a
  time, since whichever ships first, even in part, is the other's previous delivery.
- The missing length is what's still to ship, less all the matching rolls that are free or promised to
  that order. The rest of a planned cut isn't free.
- A short order keeps the rolls that it was given. Picking it again chooses afresh, and may swap
  them. Picking a covered order again changes nothing.

### Picking lists
- After `Picked`, a list has those of these lines that apply, in this order: how its rolls differ from
  one another, how they differ from those already sent, CUT, LATER, and SHORT or PICK AGAIN.
- A short order has a LATER line for each planned cut's rest that matches the sample and the last
  shipment, sorted by roll.
- `list` says PICK AGAIN in place of SHORT once more matching cloth is free, and exits with 0 either
  way. It refuses an order that has no rolls.
- The VOID line names the rolls to put back in sorted order, and leaves out one that's to be cut. `list`
  never prints it, so if the output is lost, it goes to standard error. A pick after `release` has none.

### Cutting
- An order's limit is its length plus the `--over` percentage, rounded down to 0.01 m. Reaching the
  limit needs no cut, and a short pick is never cut.
- Of equally long rolls, the first in sorted order is cut. No piece or rest is too short to be made. The
  piece stands in its roll's place in every report.
- While a cut is planned, `add-roll` and `remove-roll` refuse both of its codes. After `release` or
  `cancel`, `add-roll` accepts the piece's, since it may really have been cut.

### Orders and shipments
- An amended order keeps its place among the orders, and `Usual order` and the warnings follow its new
  length, which may equal the old one. `amend` gives the first of these refusals that applies: there's
  no such open order, the length isn't more than what has shipped, a cut is planned for it, or what's
  shipped and picked is beyond the new limit.
- `ship` checks the rolls that are named after its other reasons to refuse, even with `--partial`, and
  names each that differs. A repeated code counts once.
- There are no returns, and a shipped roll's code can't be used again. After a shipment, a new sample
  needs a new shade name.
- An order that's canceled before any shipment is forgotten, so its code can be used again, and it
  doesn't count toward being a regular.

### Stock and warnings
- A regular has ordered a shade twice or more. Their `Usual order` is the longest of their last three.
- `Matching` counts each free roll, and each rest of a planned cut, for every customer whom it matches.
  A covered pick counts as the previous delivery. While a pick is short, the last shipment does.
- Every other line of `stock`, regular or not, may take the smaller of its `To pick` and the length of
  the rolls in both lines' `Matching`, with no allowance for rolls going whole. `For others` is the sum,
  but at most the length of the rolls that the line shares with any other that has something to pick.
- A regular's `Low by` is `To pick` plus `Usual order` plus `For others`, less `Matching`, if that's
  above 0. Their warning gives `For others` unless it's 0.
- A command that changes the records prints the warnings that are new or different, whoever they're
  about. `stock` prints them all. They go to standard error, and don't change the exit code.

### What's typed
- Case, invisible characters and extra spaces don't matter in any name or code, and i, ı, İ and I are
  one letter. Accents and punctuation do matter. The direction marks U+200E, U+200F, U+061C, U+202A to
  U+202E and U+2066 to U+2069 are neither saved nor printed, and a name or code that's blank without
  them, or has a tab or a newline, exits with 2. Rolls, orders and fabrics print in capitals.
- If an older file has two names or codes that now count as the same, they stay separate, and each is
  reached by its own spelling.
- L\* is from 0 to 100, a\* and b\* from -200 to 200, a tolerance and `--over` from 0 to 100, and a
  length from 0.01 to 1,000,000 m.
- A command that creates the file says so on standard error, with the file's name as it was typed.
