# Reviews

## 2027-01-07, at 62aa5f0
**No bug was found.**

### What was tried
All of it was run through the built program.
- 22,500 random commands against a separate model of the rules, with about 700 cuts and 1,900
  amendments. Exit codes, `stock`, who is warned, and the CUT, VOID, LATER and SHORT lines all agreed.
- 5,000 small picks, with each CAUTION checked against every other choice of rolls (see 3 below).
- Odd numbers, time zones, and odd names and codes from entry through a cut to `history`.
- A file that's cut short, empty, doubled, another program's, edited by hand, piped in, reached by a
  link, or replaced during a `pick`. A killed `pick`, and 60 changes at once, half of them through a link.
- 50,000 rolls, and 10,000 shipments to one customer. The slowest was picking 1,000 of 50,000 rolls of
  one color, at 38 s. Every command but `pick` took under half a second.

### For the owner to decide
None of these breaks a rule in README.md or NOTES.md, but each was seen, and could hurt. The worst are
first. Samples are L\* 50, a\* 0, b\* 0 with a tolerance of 1, and rolls are that color unless it says so.

1. **An old list can ship the wrong length, unnoticed.** R1 is 500 m, and A1 is for 50 m with
   `--over 5`. `pick` says to cut 50 m as R1/1. `amend A1 80` says to release it first. After `release`,
   `amend` and `pick`, the piece is 80 m and is again R1/1, and nothing has said VOID. If the dock cuts
   from the first list, `ship A1 R1/1` is accepted, and records 80 m for good. Should the old list be
   caught?
2. **`pick` can use the one roll that leaves the next order with nothing.** R1 is a\* 0.9, R2 and R3 are
   a\* -0.95, and each is 100 m. Acme has two orders of 100 m, and `stock` gives no warning. The first
   gets R1, and only then is there a warning. The second is 100 m short, though R2 and R3 would have
   filled both. Should `pick` look at the customer's other open orders?
3. **A CAUTION can be avoidable with only five rolls in stock.** As a\*, b\* and meters, R1 to R5 are
   (-0.2, -0.9, 20), (0.6, 0.4, 50), (-0.1, -0.5, 100), (-0.5, -0.3, 50) and (0.2, 0.4, 50). An order
   for 200 m gets R2, R3 and R5, which differ by 1.15. R3, R4 and R5 differ by 0.99, and are chosen if R1
   is removed. This happened in 5 of the 5,000 picks. Is that rare enough?
4. **One delivery can span twice the tolerance.** Rolls of 50 m at a\* 1 and a\* -1 fill an order of
   100 m, with a CAUTION but exit 0, and `ship` doesn't object. After that, even a roll at a\* 0.01 doesn't
   match the next order. Should such a pick need your consent?
5. **An order with no limit can take ten times its length.** One for 50 m gets a roll of 500 m at
   a\* 0.10, and not one of 50 m at a\* 0.11. Likewise, an order for 10 m counts as 10 m in `For others`,
   and then takes a regular's only roll, of 500 m. Should there be a limit by default?
6. **`amend` has a refusal that its ticket doesn't list.** With 100 m picked and `--over 5`, amending to
   95.24 m works, and to 95.23 m is refused. This is the open question in NOTES.md.
7. **A cut can be 1 cm.** With two rolls of 60 m, an order for 60.01 m with `--over 5` is told to
   "take 0.01 m from roll R1". Should there be a shortest piece?
8. **Punctuation that looks alike makes a second record.** `O'Neil` and `O’Neil` can both approve navy,
   and then have separate histories. `R-1` can be entered again with a no-break hyphen. Should they
   count as the same?
9. **Some harmful edits to the file aren't noticed.** It still loads with a tolerance raised from 1 to 9
   after a delivery, or with a shipment deleted and its rolls freed. A hard link to it becomes a separate
   copy at the next change, so each name can promise the same roll. A symbolic link is safe. Does anyone
   edit or link the file?

### What README.md calls proved
In a scratch copy, all 161 claims were still proved with each of these slips. The real code has none of
them, and README.md now says that these parts aren't proved.
- A wrong length in the SHORT or CUT line, or the wrong rolls after `Put back`.
- No CAUTION line in a long picking list.
- `pick` choosing rolls for 100 m more than the order needs.
- A regular needing 20 orders, or a wrong `Low by`.
- `add-roll` recording the wrong length, or `cancel` leaving the order open.
