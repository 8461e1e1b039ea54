# Reviews

## 2027-01-07, at 62aa5f0
**No bug was found.**

### What was tried
All of it was run through the built program.
- 22,500 random commands against a separate model of the rules, with about 700 cuts and 1,900
  amendments. Exit codes, `stock`, who is warned, and the CUT, VOID, LATER and SHORT lines all agreed.
- 5,000 small picks, with each CAUTION checked against every other choice of rolls (see 3 below).
- Odd numbers, time zones, and odd names and codes from entry through a cut to `history`.
- A file that's cut short, empty, doubled, another program's, edited by hand, piped in, reached by a
  link, or replaced during a `pick`. A killed `pick`, and 60 changes at once, half of them through a link.
- 50,000 rolls, and 10,000 shipments to one customer. The slowest was picking 1,000 of 50,000 rolls of
  one color, at 38 s. Every command but `pick` took under half a second.

### For the owner to decide
None of these breaks a rule in README.md or NOTES.md, but each was seen, and could hurt. The worst are
first. Samples are L\* 50, a\* 0, b\* 0 with a tolerance of 1, and rolls are that color unless it says so.

1. **An old list can ship the wrong length, unnoticed.** R1 is 500 m, and A1 is for 50 m with
   `--over 5`. `pick` says to cut 50 m as R1/1. `amend A1 80` says to release it first. After `release`,
   `amend` and `pick`, the piece is 80 m and is again R1/1, and nothing has said VOID. If the dock cuts
   from the first list, `ship A1 R1/1` is accepted, and records 80 m for good. Should the old list be
   caught?
2. **`pick` can use the one roll that leaves the next order with nothing.** R1 is a\* 0.9, R2 and R3 are
   a\* -0.95, and each is 100 m. Acme has two orders of 100 m, and `stock` gives no warning. The first
   gets R1, and only then is there a warning. The second is 100 m short, though R2 and R3 would have
   filled both. Should `pick` look at the customer's other open orders?
3. **A CAUTION can be avoidable with only five rolls in stock.** As a\*, b\* and meters, R1 to R5 are
   (-0.2, -0.9, 20), (0.6, 0.4, 50), (-0.1, -0.5, 100), (-0.5, -0.3, 50) and (0.2, 0.4, 50). An order
   for 200 m gets R2, R3 and R5, which differ by 1.15. R3, R4 and R5 differ by 0.99, and are chosen if R1
   is removed. This happened in 5 of the 5,000 picks. Is that rare enough?
4. **One delivery can span twice the tolerance.** Rolls of 50 m at a\* 1 and a\* -1 fill an order of
   100 m, with a CAUTION but exit 0, and `ship` doesn't object. After that, even a roll at a\* 0.01 doesn't
   match the next order. Should such a pick need your consent?
5. **An order with no limit can take ten times its length.** One for 50 m gets a roll of 500 m at
   a\* 0.10, and not one of 50 m at a\* 0.11. Likewise, an order for 10 m counts as 10 m in `For others`,
   and then takes a regular's only roll, of 500 m. Should there be a limit by default?
6. **`amend` has a refusal that its ticket doesn't list.** With 100 m picked and `--over 5`, amending to
   95.24 m works, and to 95.23 m is refused. This is the open question in NOTES.md.
7. **A cut can be 1 cm.** With two rolls of 60 m, an order for 60.01 m with `--over 5` is told to
   "take 0.01 m from roll R1". Should there be a shortest piece?
8. **Punctuation that looks alike makes a second record.** `O'Neil` and `O’Neil` can both approve navy,
   and then have separate histories. `R-1` can be entered again with a no-break hyphen. Should they
   count as the same?
9. **Some harmful edits to the file aren't noticed.** It still loads with a tolerance raised from 1 to 9
   after a delivery, or with a shipment deleted and its rolls freed. A hard link to it becomes a separate
   copy at the next change, so each name can promise the same roll. A symbolic link is safe. Does anyone
   edit or link the file?

### What README.md calls proved
In a scratch copy, all 161 claims were still proved with each of these slips. The real code has none of
them, and README.md now says that these parts aren't proved.
- A wrong length in the SHORT or CUT line, or the wrong rolls after `Put back`.
- No CAUTION line in a long picking list.
- `pick` choosing rolls for 100 m more than the order needs.
- A regular needing 20 orders, or a wrong `Low by`.
- `add-roll` recording the wrong length, or `cancel` leaving the order open.

## 2027-01-07, a second review, at ff7ebdc
**Two small bugs were found,** both answers that NOTES.md rules out. Neither breaks any of its rules
that must always hold. Below, Acme has approved navy at L\* 50, a\* 0, b\* 0 with a tolerance of 1, and
rolls are that color unless it says so.

### Bugs
1. **A third decimal place is accepted if it's 0, so 1.500 is taken as 1.50 m.**
   - Input: `order A1 Acme navy 1.500`, which is how much of Europe writes 1,500.
   - Right answer: exit 2 and no order, as for `1.501` and `1,500`. NOTES.md says "A third decimal place
     is rejected, not rounded."
   - It did: `Added order A1, 1.50 m.`, with exit 0. One roll of 50 m then shipped with "The order is
     complete", and no shortage was reported. `add-roll`, `amend` and `--over` accept such numbers too.
2. **A name or code is rejected if it has an invisible direction mark,** as pasted text can.
   - Input: `history "$(printf 'Acme\342\200\216')" navy`, which is Acme followed by U+200E.
   - Right answer: Acme's history, as with U+200B, U+00AD or U+FEFF in its place. NOTES.md says that
     "invisible characters and extra spaces don't matter in any name or code", and gives no exception.
   - It did: exit 2, with `CUSTOMER: can't be blank or have control characters`, for a name that looks
     right. So do U+200F, U+061C and U+202C. `order`, and a roll's code for `ship`, reject U+200E too.
     Nothing wrong is saved.

### What was tried
All of it was run through the built program, and chosen because the first review doesn't list it.
- Upgrades: 40 files, each taken through four earlier builds and then this one, by 12,000 random
  commands in all. Each upgrade kept every free roll and history, though codes with İ sort differently
  after the first. Builds from before `--over` refuse a file that has it.
- 3,400 picks from dye lots of up to 200 rolls, where one lot would do. None had a CAUTION or was short.
  1,500 picks from rolls of one color, and ties either side of 200 matching rolls (see 3 and 4 below).
- Long histories and large previous deliveries: 200,000 shipped rolls, 10,000 orders with limits, and
  45,000 free rolls after a delivery of 5,000. The slowest command took about 3 s, with 50,000 rolls and
  500 customers who each last had 48 rolls of the same shade. README.md says up to 1 s for that size.
- Ctrl-C, SIGTERM and SIGHUP during a `pick`, and one suspended for 70 s while another change waited.
  A save that outgrew the file size limit, closed standard streams, the file's mode, and odd paths.
- Repeated options, options with no value, codes such as `help`, `-7` and `-h`, and invalid UTF-8.

### For the owner to decide
These are within the written rules, but each was seen, and could hurt. The worst are first.

1. **A scrap counts as a whole previous delivery.** An order for 101 m ships 50 m at a\* 1, and then 1 m
   at a\* 0, each with `--partial`. Its last 50 m is then picked at a\* -1, with exit 0 and no CAUTION,
   though the two halves of that one order differ by twice the tolerance. Should all the parts of an
   order be compared?
2. **`approve --correct` drops the fabric unless it's given again.** Approve a sample with
   `--fabric silk`, and correct its a\* without that option. The reply just leaves out "in SILK". `pick`
   then passes over the silk, and is short or takes a roll with no fabric. Should it keep the fabric?
3. **Above 200 matching rolls, `pick` can miss one roll that fills the order.** There are 201 rolls of
   10 m, alternately at a\* -0.6 and 0.6, and one of 1,100 m at b\* 0.9. An order for 1,100 m gets 110
   small rolls and a CAUTION. With 199 small rolls, it gets the long one. Should that always be found?
4. **A roll can be cut when whole rolls of the same color fit exactly.** With rolls of 80, 100, 70 and
   40 m, an order for 190 m with `--over 5` is told to cut 80 m from the 100 m roll, while the 80 m roll
   stays in stock. An exact fit was missed in 85 of the 1,500 picks. Should `pick` try to avoid a cut?
5. **A regular's own open order can go unfilled with no warning beforehand.** The only roll is 500 m,
   and Acme has two orders of 50 m with no limit. `stock` gives no warning, but the first takes the roll
   and the second is wholly short. Should the warning allow for rolls going whole?
6. **`--fabric -` is a fabric, but `rolls` prints it just as it prints no fabric.** Two rolls of 50 m,
   one entered that way, look the same there, and an order for 100 m is 50 m short. A roll's code can
   also be just U+200B, which prints as a blank on a picking list. Should those be rejected?
