# New Cars for Dealers

A carmaker with a popular model can't fill every dealer's order. This program shares a month's
production among the dealers by how quickly they sell, and keeps within the factory's limits on
scarce options, such as an engine or a paint. It prints a build list that gives the reason for each
car. It's a library for Stet programs, with a small command that drives it.

## Try it

[demo/march.json](demo/march.json) describes a month with ten cars and four dealers. From the top of
this project, build the command and give it that file.

```sh
stet build
tmp/main demo/march.json
```

It prints the build list, the orders that still wait, each dealer's total and the options used.

```text
Awarded 10 of 10 cars.

Build list
Car  Dealer  Version  For         Why
  1  Brook   Top      order B-17  lowest supply, 4.0 days (2 cars, 15 sold in 30 days)
  2  Cole    Eco      order C-4   lowest supply, 45.0 days (6 cars, 4 sold in 30 days); no sunroof left for an earlier order
  3  Dale    Base     choice 1    lowest supply, 0.0 days (0 cars, the dealers' average of 27 sold in 70 days)
  4  Ashby   Sport    choice 1    lowest supply, 1.3 days (1 car, 8 sold in 10 days)
  5  Ashby   Eco      choice 2    lowest supply, 2.5 days (2 cars, 8 sold in 10 days); no red left for a higher choice
  6  Dale    Base     choice 1    lowest supply, 2.6 days (1 car, the dealers' average of 27 sold in 70 days)
  7  Ashby   Eco      choice 2    lowest supply, 3.8 days (3 cars, 8 sold in 10 days); no red left for a higher choice
  8  Dale    Base     choice 1    lowest supply, 5.2 days (2 cars, the dealers' average of 27 sold in 70 days)
  9  Brook   Base     choice 2    lowest supply, 6.0 days (3 cars, 15 sold in 30 days); no red left for a higher choice
 10  Brook   Base     choice 2    lowest supply, 8.0 days (4 cars, 15 sold in 30 days); no red left for a higher choice

Orders still waiting
Order  Dealer  Version  Why
C-3    Cole    Top      no sunroof left after other orders
C-5    Cole    Eco      not verified

Dealers
Dealer  For orders  For showroom  Days of supply now
Ashby            0             3                 5.0
Brook            1             2                10.0
Cole             1             0                52.5
Dale             0             3                 7.8

Scarce options
Option   Used  Limit
hybrid      4      4
red         2      2
sunroof     1      1
```

Ashby gets car 4 because its one car would last only 1.3 days. It sold 8 cars in the 10 days when it
had any, and the 20 days when it had none don't count against it.

Here are the command's other jobs.

| Command | What it does |
|-|-|
| `tmp/main demo/march.json --csv` | It prints just the build list, as CSV. |
| `tmp/main demo/march.json --declines demo/declines.csv` | Ashby declines car 4, which goes to Brook, as [demo/report.txt](demo/report.txt) shows. |
| `tmp/main demo/march.json --changes demo/changes.csv` | It makes one [change](#changes) of each kind, and prints the list as it then stands. |

The command exits with 1 for a mistake in a file, and 2 for a wrong argument or a file that can't be
read. If any decline or change is refused, it says which and why, and prints no list.

## How the cars are shared

Cars are awarded one at a time, first for verified customer orders and then for showrooms. An order
that isn't verified gets no car. Each car goes to the dealer with the fewest days of supply, of
those that can take one, and then adds to that dealer's supply.

    selling rate   = cars sold / (days in the period - days out of stock)
    days of supply = (in stock + in transit + awarded so far) / selling rate

The dealer gets the first thing on its list that the limits still allow, even if something else
would leave options for more cars. So one order for a red hybrid can keep two customers waiting.

A few days say little about how a dealer sells. A dealer is **short of history** if it was out of
stock on at least one day of the period, and had something to sell on fewer than 7 days. It may then
be ranked by the dealers' average, which is all their sales over all their days with something to
sell, its own included.

| The dealer | The rate that it's ranked by |
|-|-|
| short of history, with something to sell on 1 to 6 days | the higher of its own and the average, and its own if they're exactly equal |
| nothing to sell on any day | the average |
| any other | its own, even if that's zero |

That rate serves for orders, showrooms, declined cars, ties and every figure for days of supply, and
an explanation says which it was. The rule has a limit: a few lucky days are still taken at face
value, and a small dealer that's short of history may be ranked above its real pace.

[NOTES.md](NOTES.md) has the finer rules, such as how ties are broken.

## The month's file

A month is a JSON file with these fields, and no others. `limits`, `orders` and `choices` may be
left out, and are then empty. Every other field is required, including each order's `verified` and
each choice's `quantity`.

| Field | Meaning |
|-|-|
| `factory.production` | how many cars can be built |
| `factory.limits` | how many cars may have each scarce option |
| `factory.versions` | each version, with the scarce options that it has |
| `period_days` | how many days the sales figures cover |
| `dealers[].name`, `sold`, `days_out_of_stock` | a dealer, and how it did in that period |
| `dealers[].in_stock`, `in_transit` | the cars that it has, and that are on their way |
| `dealers[].orders` | customer orders, oldest first: each an `id`, a `version` and whether it's `verified` |
| `dealers[].choices` | showroom choices, best first: each a `version` and the largest `quantity` wanted |

## Declines

A dealer may decline a car that's for its showroom, but not one that's for a customer. The car is
offered to the other dealers, and every other award stands. The dealer keeps its other cars, but its
showroom is offered no more of that version that month. `--declines` names one CSV file with the
headings `car,dealer`.

Nothing is saved, and the same files always give the same list. So once a list is out, leave the
month's file as it is, add each decline or change to the end of its CSV, and run the command again.
Every `--declines` row is applied before the first change, so once you have a file of changes, add
later declines to that one.

## Changes

A late order, an amendment, a cancellation or a new limit doesn't redraw the list either.
`--changes` names one CSV file like [demo/changes.csv](demo/changes.csv), oldest first, with the
headings `change,dealer,car,order,version,option,count`.

| Change | Cells filled | Meaning | In the library |
|-|-|-|-|
| `decline` | dealer, car, and version if you wish | The same as a row of `--declines`, but refused if it names a version that the car isn't. | `decline(car, dealer)` or `decline(car, dealer, version)` |
| `order` | dealer, order, version | A new verified order, last on its dealer's list. | `add_order(dealer, id, version)` |
| `verify` | order | Verifies an order, which keeps its place. | `verify(id)` |
| `cancel` | order | Drops an order, and frees any car that it had. | `cancel(id)` |
| `limit` | option, count | Raises or cuts an option's limit to count. | `set_limit(option, count)` |
| `amend` | order, version | Switches an order to that version. It keeps its id, its place and any car, and stays verified or unverified. | `amend(id, version)` |

After each change, these steps are taken in turn.

1. While an option is over its limit, a car that has it is taken back: a showroom's if there is one,
   or else a customer's, whose order waits again.
2. Waiting verified orders are served, counting only customers' cars against production and limits.
   While an order lacks an option or a free car, a showroom car is taken back: one that has the most
   of the options that it still lacks, and among those, its own dealer's if possible. The order's
   turn, and the figures in its explanation, are from before that, and the explanation names only
   options that customers' cars use up.
3. What's free is shared among the showrooms.

Where several cars would do, it's taken from the dealer that would rank last with one car fewer: the
car furthest down its list, and then the highest-numbered. It keeps its number, and queues with the
declined cars. That isn't a decline, so its dealer may get the car or the version again.

An amended order's car keeps its number and its award's explanation, becomes the new version, and
releases the options that it no longer has. If it lacks one, showroom cars are taken back as in step
2, before any other order is served. Its history gains "order C-4 changed from Eco to Base". If the
order has no car, no history records the amendment, and one to the version that the order already
has changes nothing. An amendment isn't a decline.

Raising a limit again doesn't undo a cut: the cars that it moved stay with their new dealers. So
correct a mistyped row in place, before the list goes out.

A car's explanation ends with its history, such as "taken from Brook as Base for order C-6". A free
car whose last event wasn't a decline is listed under "Freed, and no dealer can take them".

A change can turn a dealer's car into another version under the same number. So if a decline comes
from an earlier list, fill in its version. If the car is now anything else, the decline is refused,
and the message names the car's present version.

A change is refused if it names an unknown change, dealer, version, option or order, has a cell
wrongly empty or filled, gives a count that no limit could be, gives a late order an id that's empty
or was ever used, verifies a verified order, or verifies, cancels or amends a cancelled one. So is
an amendment whose car would need an option that other customers' cars alone use up, or whose limit
is 0, and the message names each such option once, in the version's order.

### Slips in a CSV file

A CSV file's headings may come in any order. It's refused if it has any heading but its own,
even an empty one, so that a slip can't spill into a column that nothing reads.

One slip still gets through. An id may have a line break in it, so stray quotes in the id cells of
two `order` rows join those rows, and all that's between them, into one order with a long id. The
list shows that id.

## The library

Add it to a Stet project with `stet add THIS_FOLDER maker/new_cars`. It needs no grants.

```stet
import maker/new_cars { Month }

pub fn list_after_a_decline(month_json: Str) -> Text {
  var outcome = new_cars.allocate(Month.from_json(month_json))
  outcome.decline(4, "Ashby")
  new_cars.to_text(outcome)
}
```

A `Month` is plain data that you can also build yourself. `outcome.list.cars` has each car's award,
with the figures behind it, and its `history`. `explain` puts those into words. In an award's
`standing`, and in each of `outcome.standings`, `rate` is the rate that was used, and
`is_rate_average` says whether it's the average. `outcome.why_waiting` says why an order has no car.
A cancelled order stays in `outcome.dealers`, and its reason is `:cancelled`. Each change is a
method of `outcome`. `allocate` fails with a `Mistake`, and a change with a `Refusal`, which
`"{refusal}"` puts into words. `:other_version` holds the car's present version, and
`:option_used_up` the options that an amendment is short of. The library does no input or output.
[new_cars.stet](new_cars.stet) lists what it offers.

## What's proved

Stet proves the rules below of every allocation that the library returns, and after any declines and
changes. The proofs start at a `Month` and the library's calls, and stop at the `Allocation`'s data,
so they don't cover reading files or printing.

First come the three promises in [SPEC.md](SPEC.md).

1. **Awards never exceed production or an option's limit,** as that limit now stands.
2. **Verified orders come before showrooms.** One waits only if the production, or one of its
   options, would be used up even with no showroom cars.
3. **Days with nothing to sell never count against a dealer.** Each dealer is ranked by the rate
   that the table above gives it. With the same period and sales, more days out of stock never lower
   that rate.

The proofs also cover these rules.

- **Turns are fair.** No showroom car passes over a dealer with fewer days of supply that could have
  taken one, and the same holds among orders. No award passes over a higher choice, or an earlier
  order, that its dealer could have had. An amendment isn't a new award, and doesn't wait its turn.
- **Nobody gets what it didn't ask for,** in number or in version, and no unverified or cancelled
  order has a car. A car is left over only if no showroom can take it, given the awards already
  made.
- **The reasons are true.** An award records its dealer's cars and rate as they were just before it,
  and used-up options that did rule out what the dealer still wanted more. An order has a reason to
  wait exactly when it has no car, and that reason is true.
- **A car is only lost for a reason.** A showroom loses one only to its own decline, a cut in one of
  the car's options, or a verified order that lacked room. A customer loses one only by cancelling,
  or to a cut that the showrooms' cars couldn't meet. A cut takes back as few cars as it can.
- **A decline changes no other award,** and the car never returns to the showroom that declined it.
  A decline that names a version never gives up a car of another.
- **An amended order keeps its place and any car,** under the same number. No other customer's car
  changes.
- **A refusal alters nothing.** The library refuses a change only for the reasons under
  [Declines](#declines) and [Changes](#changes), and otherwise records it as given. It refuses a
  month exactly when it has one of the mistakes that NOTES.md lists.
- **Neither `allocate` nor a change can crash or run forever,** given enough memory.

`stet prove --list-claims` lists every claim in its exact words.

## What's only tested

- Reading the files is only tested. That includes checking their headings and cells so that no cell
  is ignored, passing declines and changes on in order, and which mistake or refusal is named.
- So are the choices among equals: how a tie is broken, which free car is offered first, which car
  is taken back, and which used-up option is named, or named first.
- So is the rule that no history records the amendment of an order with no car.
- So is putting the figures, reasons and histories into words and tables, and that printing doesn't
  crash.

The tests compare the library with a slow model, in every award and every word of the report, on
12,000 random months with declines and changes. The scripts in test/ check and time the built
command with 3,000 dealers and 100,000 cars, with very long lists and with very many versions. One
of them imports the library into another project, and runs the example above.

    stet prove --thorough
    stet test --thorough --scripts

## What's checked at run time

- The numbers in a month's file are checked against their ranges as it's read.
- `why_waiting`, `list.left_of` and `list.used_of` panic if they're asked about an order or an
  option that the month doesn't have, and so does `list.shortage` for an unknown version. `explain`
  may panic, or name the wrong dealer, if its car is from another allocation.

## How long it takes

A month of 3,000 dealers and 100,000 cars takes under a second. Every run makes all the declines and
changes again, so it pays for them again. These times were measured on such a month with 60,000
orders and 10 choices per dealer, where every mix of 2, 5 or 15 options is a version.

| Changes | 4 versions | 32 versions | 32,768 versions |
|-|-|-|-|
| one limit raised from 0 to 40,000 | 0.4 s | 0.5 s | 0.8 s |
| ten: five limits each cut to 0 and raised again | | 3 s | 4 s |
| a thousand late orders | 3 s | 5 s | 12 s |
| a thousand that each raise or cut a limit by 5,000 cars | 36 s | 52 s | 70 s |

- Any decline or change may reread the cars, and every dealer's orders and choices. That takes about
  3 to 12 ms with 10 choices per dealer, and up to 40 ms with 200. An amendment takes about as long
  as a late order.
- Beyond that, the time grows with the number of cars that the changes move. Each car that's taken
  back for an order costs more with more dealers, and with more different versions in showrooms.
- Versions that nobody asks for cost little more than the time to read them.
