# shade

Cloth that's dyed in separate batches never comes out quite the same color. `shade` is a command that
picks rolls for a weaving mill's repeat orders, without letting the color drift from one delivery to the
next. It remembers the rolls that each customer received, prints picking lists, and warns when a regular
customer's matching stock is running out.

Build it with `stet build`, and copy tmp/main to a folder on your PATH as `shade`. It keeps its records
in shade.json in the current folder, or in the file that `--data FILE` names.

## Filling an order
You enter the sample that a customer approved, your rolls and their order. Then `pick` chooses the
rolls, and `ship` confirms that they left. Colors are CIELAB L\*, a\* and b\*, and the tolerance is the
largest color difference that the customer accepts. Lengths are in meters. A number can have up to two
decimal places and no exponent, so 1.500 is rejected.

Run this example in an empty folder. The date in it is the day of shipping, so you'll see the day on
which you ran `ship`.

```console
$ shade approve Acme navy 24.5 3.1 -18.2 --tolerance 1
shade: started new records in shade.json.
Acme approved navy: L* 24.50, a* 3.10, b* -18.20, within 1.00.
$ shade add-roll R1 25.1 3.2 -18.0 60
Added roll R1, 60.00 m.
$ shade order A1 Acme navy 60
Added order A1, 60.00 m.
$ shade pick A1 > picking-list.txt
$ shade ship A1 R1
Shipped order A1 to Acme: 1 roll, 60.00 m. The order is complete.
$ shade add-roll R2 24.8 3.1 -18.1 55
Added roll R2, 55.00 m.
$ shade add-roll R3 23.9 3.1 -18.3 60
Added roll R3, 60.00 m.
$ shade order A2 Acme navy 80
Added order A2, 80.00 m.
shade: warning: navy for Acme is running out. 55.00 m matches, which is 105.00 m too little for their open orders and one more.
$ shade pick A2
Picking list for order A2
Acme approved navy: L* 24.50, a* 3.10, b* -18.20, within 1.00.
The previous delivery was on 2027-01-07, for order A1.

Roll     L*    a*      b*  Meters  From sample  From previous
R2    24.80  3.10  -18.10   55.00         0.32           0.34

Picked: 1 roll, 55.00 m. The order needs 80.00 m.
SHORT: 25.00 m of matching cloth is missing.
shade: warning: navy for Acme is running out. 0.00 m matches, which is 105.00 m too little for their open orders and one more.
```
R3 is close enough to the sample, but too far from what Acme last received, so it stays in stock.

A list says CAUTION if one of its rolls is beyond the tolerance from another on it, or from one that has
already shipped for the same order. That's only a warning, and the rolls can still ship.

## Cutting
Rolls go whole, unless an order has a limit and they'd take it beyond that. Then the longest is cut, so
that the order gets exactly what it still needs.

```console
$ shade approve Brook red 40 50 30 --tolerance 1
Brook approved red: L* 40.00, a* 50.00, b* 30.00, within 1.00.
$ shade add-roll R4 40 50.2 30 500
Added roll R4, 500.00 m.
$ shade order B1 Brook red 50 --over 5
Added order B1, 50.00 m, at most 52.50 m.
$ shade pick B1 | tail -n 1
CUT: take 50.00 m from roll R4 and label it R4/1. The other 450.00 m stays as R4.
$ shade ship B1 R4/1
Shipped order B1 to Brook: 1 roll, 50.00 m. The order is complete.
Roll R4 is back in stock with 450.00 m.
```
Until the piece ships, the whole roll is held. But `stock` already counts the rest, and a short order
that it would match gets a LATER line.

## Changing an order
`amend` gives an open order a new length, which counts what has shipped. Its limit follows.

```console
$ shade approve Cole green 60 -30 20 --tolerance 1
Cole approved green: L* 60.00, a* -30.00, b* 20.00, within 1.00.
$ shade order C1 Cole green 50 --over 5
Added order C1, 50.00 m, at most 52.50 m.
$ shade amend C1 80
Changed order C1 from 50.00 m to 80.00 m, at most 84.00 m.
```
The order keeps its picked rolls, even if fewer would do, and is short if they no longer cover it.
Release it first if a cut is planned for it, or if its rolls would go beyond the new limit.

## Commands
| Command | What it does |
|-|-|
| `add-roll ROLL L A B METERS` | Enters a roll. |
| `remove-roll ROLL` | Takes a free roll out of stock. |
| `approve CUSTOMER SHADE L A B --tolerance DELTA` | Enters an approved sample. `--correct` replaces one that has no orders. It keeps the fabric, unless you give either `--fabric NAME` or `--no-fabric`. |
| `order ORDER CUSTOMER SHADE METERS` | Enters an order. `--over PERCENT` limits how far it may run over, in all its deliveries together. |
| `amend ORDER METERS` | Changes an open order's length in all, which has to be more than what has shipped. It keeps its rolls and its percentage. |
| `pick ORDER` | Promises matching rolls to it, and prints the picking list. If that changes the rolls that it had, the first line says VOID, and which to put back. |
| `list ORDER` | Prints that list again. If the order is short and more cloth matches now, it says so. |
| `ship ORDER [ROLL...]` | Confirms that the rolls were sent today. If you name the rolls that left, it's refused unless they're exactly the picked ones, with a piece in place of its roll. `--partial` ships a short order and keeps the rest open. |
| `release ORDER` | Frees its rolls, whole, and keeps it open. |
| `cancel ORDER` | Frees its rolls, whole, and cancels what hasn't shipped. |
| `rolls`, `orders` | List the free rolls, and the open orders. |
| `stock` | Shows how much free cloth matches each customer, how much of it others may take, and who is running low. |
| `history CUSTOMER SHADE` | Prints each shipment, with its rolls' colors. |

If the mill weaves several kinds of cloth, give `--fabric NAME` to `add-roll` and `approve`.

The exit code is 0 for success, 1 if the records don't allow the command, 2 for a wrong argument or
trouble with a file, and 3 if `pick` came up short. NOTES.md has the finer rules.

## How sure it is
The three promises in SPEC.md are proved:
1. Every roll that's promised or shipped is within tolerance of the approved sample, and of every roll
   in that customer's previous delivery of the shade. It's also the right fabric.
2. No roll or piece is promised twice. Until a piece ships, nobody is promised the rest of its roll.
3. If matching cloth runs short, `pick` reports the exact missing length, and has left no matching roll
   free. A sample and its tolerance can't change while they have orders or deliveries.

These rules are proved too:
- An order is never promised or sent more than its limit. A roll is cut only to stay within that, and
  cutting neither makes nor loses cloth. A new piece never gets an earlier piece's code that's on record.
- An order keeps its rolls until it's picked again, shipped, released or canceled. If `pick` changes
  them, it says VOID. A list that needs a CAUTION has one.
- `ship` records just the picked rolls, and refuses if you name others. A shipment never changes.
- Only `amend` changes an order's length, and a sample's fabric changes only when you ask.

The proofs are about the records in memory, and say nothing of a command that crashes.
`stet prove --list-claims` prints them all. These things are only tested:
- A command records what you typed and does what you asked, and different spellings of a name or a code
  count as the same.
- The words, figures and codes that are printed are right, even in the SHORT, CUT and VOID lines, and a
  list has no needless CAUTION.
- The chosen rolls are close to one another, and the right customers are warned about low stock.
- The records are saved and load again, through crashes, power cuts and several people working at once.

## Limits
- `pick` doesn't look ahead to the customer's next order. It can choose a roll that leaves that order
  with nothing to match, though other rolls would have filled both.
- `pick` doesn't try every group of rolls. It can miss the closest one, and print a CAUTION that another
  choice would have avoided.
- A piece that was cut from an old list is refused only if you name the rolls to `ship`. `shade` also
  can't know of cuts that were released before it began to keep their codes, so it may use those again.
- A hard link to the records becomes a separate copy at the next change, and each copy can then promise
  the same roll. A symbolic link is safe.
- A file is rejected if it was edited so that a roll is out of tolerance, promised twice or beyond an
  order's limit. Other edits can go unnoticed, such as raising a tolerance, deleting a shipment and
  freeing its rolls, deleting a released piece's code, or changing a free roll.
- With 50,000 rolls and 500 customers, a command takes about 0.2 s, or up to 1 s if they all have orders
  for the same cloth. If each also had a previous delivery of 48 rolls of it, a change takes 3 to 6 s.
- A large pick is slow, and other changes wait for it. Picking 1,000 rolls out of 2,000 that match takes
  about 2 s, 5,000 out of 10,000 takes 30 to 50 s, and 20,000 out of 25,000 about 4 minutes. Comparing
  5,000 picked rolls with 200,000 that were sent for the same order adds about 2 s to `pick` and `list`.
