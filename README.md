# shade

Picks rolls of cloth for repeat orders, without letting the color drift from one delivery to the
next. It remembers the rolls that each customer received, prints picking lists, and warns when a
regular customer's matching stock is running out.

Build it with `stet build`, and copy tmp/main to your PATH as `shade`.

## An example
Colors are CIELAB L\*, a\* and b\*, and lengths are meters. Both take up to two decimal places, and no
exponent. So 1.500 is rejected.

```console
$ shade approve Acme navy 24.5 3.1 -18.2 --tolerance 1
shade: started new records in shade.json.
Acme approved navy: L* 24.50, a* 3.10, b* -18.20, within 1.00.
$ shade add-roll R1 25.1 3.2 -18.0 60
Added roll R1, 60.00 m.
$ shade order A1 Acme navy 60
Added order A1, 60.00 m.
$ shade pick A1 > picking-list.txt
$ shade ship A1 R1
Shipped order A1 to Acme: 1 roll, 60.00 m. The order is complete.
$ shade add-roll R2 24.8 3.1 -18.1 55
Added roll R2, 55.00 m.
$ shade add-roll R3 23.9 3.1 -18.3 60
Added roll R3, 60.00 m.
$ shade order A2 Acme navy 80
Added order A2, 80.00 m.
shade: warning: navy for Acme is running out. 55.00 m matches, which is 105.00 m too little for their open orders and one more.
$ shade pick A2
Picking list for order A2
Acme approved navy: L* 24.50, a* 3.10, b* -18.20, within 1.00.
The previous delivery was on 2027-01-07, for order A1.

Roll     L*    a*      b*  Meters  From sample  From previous
R2    24.80  3.10  -18.10   55.00         0.32           0.34

Picked: 1 roll, 55.00 m. The order needs 80.00 m.
SHORT: 25.00 m of matching cloth is missing.
shade: warning: navy for Acme is running out. 0.00 m matches, which is 105.00 m too little for their open orders and one more.
```
R3 is close enough to the sample, but too far from what Acme last received, so it stays in stock.

A list says CAUTION if one of its rolls is beyond the tolerance from another on it, or from one that has
already shipped for the same order. That's only a warning.

## Cutting
Rolls go whole, unless an order has a limit and they'd take it beyond that. Then the longest is cut, so
that the order gets exactly what it still needs.

```console
$ shade approve Brook red 40 50 30 --tolerance 1
Brook approved red: L* 40.00, a* 50.00, b* 30.00, within 1.00.
$ shade add-roll R4 40 50.2 30 500
Added roll R4, 500.00 m.
$ shade order B1 Brook red 50 --over 5
Added order B1, 50.00 m, at most 52.50 m.
$ shade pick B1 | tail -n 1
CUT: take 50.00 m from roll R4 and label it R4/1. The other 450.00 m stays as R4.
$ shade ship B1 R4/1
Shipped order B1 to Brook: 1 roll, 50.00 m. The order is complete.
Roll R4 is back in stock with 450.00 m.
```
Until the piece ships, the whole roll is held. But `stock` already counts the rest, and a short order
that it would match gets a LATER line.

A new piece never gets an earlier piece's code, even after `release` or `cancel`. So a piece that was cut
from an old list is refused, but only if you name the rolls to `ship`. A cut that's planned in an older
file counts, but `shade` can't know of cuts that were released before it began to keep their codes.

## Changing an order
`amend` gives an open order a new length, which counts what has shipped. Its limit follows.

```console
$ shade approve Cole green 60 -30 20 --tolerance 1
Cole approved green: L* 60.00, a* -30.00, b* 20.00, within 1.00.
$ shade order C1 Cole green 50 --over 5
Added order C1, 50.00 m, at most 52.50 m.
$ shade amend C1 80
Changed order C1 from 50.00 m to 80.00 m, at most 84.00 m.
```
The order keeps its picked rolls, even if fewer would do, and is short if they no longer cover it.
Release it first if a cut is planned for it, or if its rolls would go beyond the new limit.

## Commands
| Command | What it does |
|-|-|
| `add-roll ROLL L A B METERS` | Enters a roll. |
| `remove-roll ROLL` | Takes a free roll out of stock. |
| `approve CUSTOMER SHADE L A B --tolerance DELTA` | Enters an approved sample. `--correct` replaces one that has no orders. It keeps the fabric, unless you give either `--fabric NAME` or `--no-fabric`. |
| `order ORDER CUSTOMER SHADE METERS` | Enters an order. `--over PERCENT` limits how far it may run over, in all its deliveries together. |
| `amend ORDER METERS` | Changes an open order's length in all, which has to be more than what has shipped. It keeps its rolls and its percentage. |
| `pick ORDER` | Promises matching rolls to it, and prints the picking list. If that changes the rolls that it had, the first line says VOID, and which to put back. |
| `list ORDER` | Prints that list again. If the order is short and more cloth matches now, it says so. |
| `ship ORDER [ROLL...]` | Confirms that the rolls were sent today. If you name the rolls that left, it's refused unless they're exactly the picked ones, with a piece in place of its roll. `--partial` ships a short order and keeps the rest open. |
| `release ORDER` | Frees its rolls, whole, and keeps it open. |
| `cancel ORDER` | Frees its rolls, whole, and cancels what hasn't shipped. |
| `rolls`, `orders` | List the free rolls, and the open orders. |
| `stock` | Shows how much free cloth matches each customer, how much of it others may take, and who is running low. |
| `history CUSTOMER SHADE` | Prints each shipment, with its rolls' colors. |

If the mill weaves several kinds of cloth, give `--fabric NAME` to `add-roll` and `approve`. The
records are kept in shade.json in the current folder, or in the file that `--data FILE` names.

The exit code is 0 for success, 1 if the records don't allow the command, 2 for a wrong argument or
trouble with a file, and 3 if `pick` came up short. NOTES.md has the finer rules.

## How sure it is
**Proved,** for the records that any command leaves:
1. Every roll that's promised or shipped is the right fabric, and is within tolerance of the approved
   sample and of every roll in the delivery before it.
2. No roll or piece is in two deliveries, whether promised or shipped. Until a piece ships, the rest of
   its roll is held, and is in no delivery.
3. A customer has one account for each shade, so "the delivery before it" is the last that they
   received. An order's code is in one account.
4. An order with a limit is never promised or sent more than that, counting all its deliveries.
5. A cut is planned only for an order with a limit, and gives it exactly what it still needs. The piece
   and the rest add up to the roll, and have its color and fabric.

**Checked on every load:** a file that has been edited to break one of those five is rejected. Other
edits can go unnoticed, such as raising a tolerance, deleting a shipment and freeing its rolls,
deleting a released piece's code, or changing a free roll, even the rest of a cut that has shipped.

**Proved,** for each change to the records:
- The missing length is exact. After `pick`, it's what is still to ship, less all the matching rolls
  that were free or already the order's own. The order counts as short just when that's above 0, and
  the report then ends with the SHORT line. No free roll matches an order that's left short.
- An open order can always be picked, unless another is picked for that customer's shade.
- The report of `pick` begins with VOID just when the order had rolls, and one has come or gone.
- `ship` refuses an open order that has rolls in just two cases: it's short and `--partial` isn't
  given, or you name rolls that aren't exactly the picked ones. A refused `ship` changes nothing.
  Otherwise, just the picked rolls become the previous delivery.
- Without `--correct`, `approve` is refused only if that customer has approved that shade. `order` is
  refused only if its code is in use or its shade isn't approved, and it goes to that customer's shade.
- An order keeps its promised rolls until it is itself picked again, shipped, released or canceled.
- A sample and its tolerance don't change while they have orders or deliveries, and a shipment never
  changes.
- A sample's fabric changes only by `approve --correct` with `--fabric` or `--no-fabric`.
- Only `amend` changes an order's length, and nothing changes its percentage.
- `amend` is allowed just when the order is open, the new length is more than what has shipped, no cut
  is planned for it, and what's shipped and picked is within its new limit, if it has one. It changes
  that order's length and nothing else. A refused one changes nothing.
- A roll is cut only if all of it would take the order beyond its limit.
- Only entering or removing a roll changes the total length of cloth on record. `release` and `cancel`
  free a roll that was to be cut, whole, and no roll has its piece's code. `ship` frees the rest.
- A new piece's code wasn't already on record, and no earlier piece had it, unless that was released
  before the codes were kept. That it has the lowest number, and doesn't look like an earlier code, is
  only tested.

**Also proved:**
- A limit is the length plus the percentage, rounded down to 0.01 m.
- However long the list, `pick` and `list` say CAUTION if one of its rolls is beyond the tolerance from
  another on it, or from one already shipped for that order. That they don't say it otherwise is proved
  for each of the two lines, below, and only tested for the whole list.
- If a cut is planned, `pick` and `list` end with its CUT line.
- Cloth of the right fabric that's dyed exactly to the sample always matches.
- `list` ends a short order's list with the SHORT line, or with PICK AGAIN if a free roll matches.
- `Matching` adds up the free rolls, and the rests of planned cuts, that match the sample and the last
  shipment. If the customer has a pick that covers its order, that stands in for the last shipment.
- A regular counts as low just when `Matching`, less `For others`, is below `To pick` plus
  `Usual order`. Working out those last three, `Low by` and who is a regular is only tested.
- A command writes the file at most once, and under a lock.

**Proved for one step of a command.** That the command uses the step correctly is only tested.
- The rolls that are chosen for a length include none to spare.
- The roll to cut is the longest that was chosen, or of equals the first in sorted order.
- The rests that are found for the LATER lines are just those that match.
- The line on how far a pick's rolls differ says CAUTION just when two are beyond the tolerance. The line
  on the rolls already sent for the order says it just when a picked roll is that far from one of them.

**Where the proofs stop.** They're about the records in memory, and say nothing of a command that
crashes, as it would if a total of lengths overflowed. For every rule above, these are only tested:
- That a command records what was typed and does what was asked, such as that `add-roll` keeps the
  measurements that you gave, and that `cancel` closes the order.
- Which spellings count as the same name or code.
- The words, figures and roll codes that are printed, even in the SHORT, CUT and VOID lines.
- That the records are saved, and load again.

**Also only tested:**
- Against a plain model with several customers, shades and fabrics: when the other commands are
  allowed, the stock figures and warnings, the open orders, the LATER lines, and the figures in a
  picking list and a history.
- That the chosen rolls are close together and to the previous delivery. The search isn't exhaustive,
  so it can miss the closest group. When an order needs nearly all of the only rolls that are within
  tolerance of one another, it can print a CAUTION that another choice would have avoided.
- Which warnings count as new.
- Saving, through crashes, power cuts and several people working at once.

With 50,000 rolls and 500 customers, a command takes about 0.2 s, or up to 1 s if they all have orders
for the same cloth. If each also had a previous delivery of 48 rolls of it, a change takes 3 to 6 s.
Picking 1,000 rolls out of 2,000 that match takes about 2 s, 5,000 out of 10,000 takes 30 to 50 s, and
20,000 out of 25,000 about 4 minutes. Other changes wait meanwhile. Comparing 5,000 picked rolls with
200,000 that were sent for the same order adds about 2 s to `pick` and `list`.
