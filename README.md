# New Cars for Dealers

A library, and a small command, that shares a month's production of one model among dealers.

Cars are awarded one at a time: first for verified customer orders, and then for showrooms. Each
goes to the dealer with the fewest days of supply, of those that can take one, for the first thing
on its list that the factory's limits still allow.

    selling rate   = cars sold / (days in the period - days out of stock)
    days of supply = (in stock + in transit + awarded so far) / selling rate

A declined car is offered to the other dealers in the same way, and every other award stands. A late
order, an amendment, a cancellation or a new limit doesn't redraw the list either: see
[Changes](#changes).

A dealer is **short of history** if it was out of stock on at least one day of the period, and had
something to sell on fewer than 7 days. It may then be ranked by the dealers' average, which is all
their sales over all their days with something to sell, its own included.

| The dealer | The rate that it's ranked by |
|-|-|
| short of history, with something to sell on 1 to 6 days | the higher of its own and the average, and its own if they're exactly equal |
| nothing to sell on any day | the average |
| any other | its own, even if that's zero |

That rate serves for orders, showrooms, declined cars, ties and every figure for days of supply, and
an explanation says which it was. The rule has a limit: a few lucky days are still taken at face
value, and a small dealer that's short of history may be ranked above its real pace.

## The command

    stet build
    tmp/main demo/march.json
    tmp/main demo/march.json --declines demo/declines.csv
    tmp/main demo/march.json --changes demo/changes.csv
    tmp/main demo/march.json --csv

The second run prints [demo/report.txt](demo/report.txt): the build list, the orders that still wait
and why, each dealer's total, and the options used. `--csv` prints just the build list.

    Car  Dealer  Version  For         Why
      1  Brook   Top      order B-17  lowest supply, 4.0 days (2 cars, 15 sold in 30 days)
      4  Brook   Sport    choice 1    lowest supply, 10.0 days (5 cars, 15 sold in 30 days); declined by Ashby as Sport
      5  Ashby   Eco      choice 2    lowest supply, 2.5 days (2 cars, 8 sold in 10 days); no red left for a higher choice

A month is a JSON file like [demo/march.json](demo/march.json). Unknown fields are refused.
`limits`, `orders` and `choices` may be left out, and are then empty. Every other field is required,
including each order's `verified` and each choice's `quantity`. No dealer, version or option may
have an empty name, nor any order an empty id.

| Field | Meaning |
|-|-|
| `factory.production` | how many cars can be built |
| `factory.limits` | how many cars may have each scarce option |
| `factory.versions` | each version, with the scarce options that it has |
| `period_days` | how many days the sales figures cover |
| `dealers[].name`, `sold`, `days_out_of_stock` | a dealer, and how it did in that period |
| `dealers[].in_stock`, `in_transit` | the cars that it has, and that are on their way |
| `dealers[].orders` | customer orders, oldest first: each an `id`, a `version` and whether it's `verified` |
| `dealers[].choices` | showroom choices, best first: each a `version` and the largest `quantity` wanted |

Declines are one CSV file with the columns `car` and `dealer`. Nothing is saved, and the same files
always give the same list. So once a list is out, leave the month's file as it is, add each decline
or change to the end of its CSV, and run the command again. Every `--declines` row is applied before
the first change, so once you have a file of changes, add later declines to that one.

A CSV file's headings may come in any order. It's refused if it has any heading but its own, even an
empty one, so that a slip can't spill into a column that nothing reads. One slip still gets through.
An id may have a line break in it, so stray quotes in the id cells of two `order` rows join those
rows, and all that's between them, into one order with a long id. The list shows that id.

It exits with 1 for a mistake in a file, and 2 for a wrong argument or a file that can't be read. If
any decline or change is refused, it prints no list.

### How long it takes

A month of 3,000 dealers and 100,000 cars takes under a second. Every run makes all the declines and
changes again, so it pays for them again. These times were measured on such a month with 60,000
orders and 10 choices per dealer, where every mix of 2, 5 or 15 options is a version.

| Changes | 4 versions | 32 versions | 32,768 versions |
|-|-|-|-|
| one limit raised from 0 to 40,000 | 0.4 s | 0.5 s | 0.8 s |
| ten: five limits each cut to 0 and raised again | | 3 s | 4 s |
| a thousand late orders | 3 s | 5 s | 12 s |
| a thousand that each raise or cut a limit by 5,000 cars | 36 s | 52 s | 70 s |

- Any decline or change may reread the cars, and every dealer's orders and choices. That takes about
  3 to 12 ms with 10 choices per dealer, and up to 40 ms with 200. An amendment takes about as long
  as a late order.
- Beyond that, the time grows with the number of cars that the changes move. Each car that's taken
  back for an order costs more with more dealers, and with more different versions in showrooms.
- Versions that nobody asks for cost little more than the time to read them.

## Changes

`--changes` names one CSV file like [demo/changes.csv](demo/changes.csv), oldest first, with the
headings `change,dealer,car,order,version,option,count`.

| Change | Cells filled | Meaning | In the library |
|-|-|-|-|
| `decline` | dealer, car, and version if you wish | The same as a row of `--declines`, but refused if it names a version that the car isn't. | `decline(car, dealer)` or `decline(car, dealer, version)` |
| `order` | dealer, order, version | A new verified order, last on its dealer's list. | `add_order(dealer, id, version)` |
| `verify` | order | Verifies an order, which keeps its place. | `verify(id)` |
| `cancel` | order | Drops an order, and frees any car that it had. | `cancel(id)` |
| `limit` | option, count | Raises or cuts an option's limit to count. | `set_limit(option, count)` |
| `amend` | order, version | Switches an order to that version. It keeps its id, its place and any car, and stays verified or unverified. | `amend(id, version)` |

After each change:

1. While an option is over its limit, a car that has it is taken back: a showroom's if there is one,
   or else a customer's, whose order waits again.
2. Waiting verified orders are served, counting only customers' cars against production and limits.
   While an order lacks an option or a free car, a showroom car is taken back: one that has the most
   of the options that it still lacks, and among those, its own dealer's if possible. The order's
   turn, and the figures in its explanation, are from before that.
3. What's free is shared among the showrooms.

Where several cars would do, it's taken from the dealer that would rank last with one car fewer: the
car furthest down its list, and then the highest-numbered. It keeps its number, and queues with the
declined cars. That isn't a decline, so its dealer may get the car or the version again.

An amended order's car keeps its number and its award's explanation, becomes the new version, and
releases the options that it no longer has. If it lacks one, showroom cars are taken back as in step
2, before any other order is served. Its history gains "order C-4 changed from Eco to Base". If the
order has no car, no history records the amendment, and one to the version that the order already
has changes nothing. An amendment isn't a decline.

Raising a limit again doesn't undo a cut: the cars that it moved stay with their new dealers. So
correct a mistyped row in place, before the list goes out.

A car's explanation ends with its history, such as "taken from Brook as Base for order C-6". A free
car whose last event wasn't a decline is listed under "Freed, and no dealer can take them".

A change can turn a dealer's car into another version under the same number. So if a decline comes
from an earlier list, fill in its version. If the car is now anything else, the decline is refused,
and the message names the car's present version.

A change is refused if it names an unknown change, dealer, version, option or order, has a cell
wrongly empty or filled, gives a count that no limit could be, gives a late order an id that's empty
or was ever used, verifies a verified order, or verifies, cancels or amends a cancelled one. So is
an amendment whose car would need an option that other customers' cars alone use up, or whose limit
is 0, and the message names each such option once, in the version's order. The command says which
change was refused and why, prints no list, and exits with 1.

## The library

Add it to a Stet project with `stet add THIS_FOLDER maker/new_cars`. It needs no grants.

```stet
import maker/new_cars { Month }

pub fn list_after_a_decline(month_json: Str) -> Text {
  var outcome = new_cars.allocate(Month.from_json(month_json))
  outcome.decline(4, "Ashby")
  new_cars.to_text(outcome)
}
```

A `Month` is plain data that you can also build yourself. `outcome.list.cars` has each car's award,
with the figures behind it, and its `history`. `explain` puts those into words. In an award's
`standing`, and in each of `outcome.standings`, `rate` is the rate that was used, and
`is_rate_average` says whether it's the average. `outcome.why_waiting` says why an order has no car.
A cancelled order stays in `outcome.dealers`, and its reason is `:cancelled`. Each change is a
method of `outcome`. `allocate` fails with a `Mistake`, and a change with a `Refusal`, which
`"{refusal}"` puts into words. `:other_version` holds the car's present version, and
`:option_used_up` the options that an amendment is short of. The library does no input or output.
[new_cars.stet](new_cars.stet) lists what it offers.

## What's proved

`allocate` refuses a month exactly when it has one of the mistakes that [NOTES.md](NOTES.md) lists.
Neither it nor a decline or other change can crash or run forever, given enough memory.

The rules below hold of every allocation that the library returns, and after any declines and
changes. The proofs start at a `Month` and the library's calls, and stop at the `Allocation`'s data,
so they don't cover reading files or printing.

**Limits and orders**

- The list has no more cars than are produced, and no more of an option than its current limit.
- No dealer gets more cars than it asked for, a version that it didn't ask for, or a car for an order
  that's unverified or cancelled.
- A verified order waits only if other customers' cars use up the production, or one of its options.
- An order is given a reason exactly when it has no car, and the reason is true. Other customers are
  never blamed for a car that the factory couldn't have built anyway.
- A car is left over only if no showroom can take it, given the awards already made. Other awards
  might have built more cars, or filled more orders.

**Selling rates**

- Each dealer is ranked by the rate that the table at the top gives it, and is marked as having the
  average exactly when the table says so. Neither rate counts a day with nothing to sell.
- With the same period and sales, more days out of stock never lower the rate that a dealer is
  ranked by.
- A dealer that's short of history is ranked no slower than the average, nor than its own rate, and
  not at zero if anyone sold. One that had nothing to sell on any day is ranked no slower than the
  slowest dealer that had stock.

**Whose turn it is, and why**

These are about the moment of each award. An amendment isn't a new award: its car takes its new
options without waiting for a turn, and keeps the explanation that it had.

- No showroom car passes over a dealer with fewer days of supply that could have taken one, and the
  same holds among orders.
- No award passes over a higher choice, or an earlier order, that its dealer still wanted and that
  could be built.
- An award records its dealer's cars and rate as they were just before it, and before any car was
  taken back for it.
- For each higher choice or earlier order that the dealer still wanted, the award names a used-up
  option that ruled it out, and it names no other option. For an order, "used up" means by customers'
  cars alone.
- The days of supply that are worked out for printing are cars over rate, to the nearest tenth.

**Losing a car**

- A dealer loses a showroom car only to its own decline, to a cut that puts one of the car's options
  over its limit, or to a verified order that needed one of its options or, having all its options,
  needed a free car.
- A customer loses a car only by cancelling, or to a cut in one of its options that taking back every
  showroom car couldn't meet.
- A cut takes back as few cars as will meet the new limit, and as few customers' cars.
- Every other car keeps its number, its dealer and, unless its own order is amended, its version.

**Declines**

- A dealer can decline any of its own showroom cars, and no other. That car never returns to its
  showroom, and no other award changes.
- A decline that names a version is made only if the car is that version. An `:other_version`
  refusal holds the car's present one.
- After a decline, that dealer's showroom gets no more of that version. All its other choices and its
  orders stay open, and so do other dealers'. A free car is only kept from the showrooms that
  declined it.
- No other change counts as a decline.

**Other changes**

- A refused decline or change alters nothing.
- A late order, a verification, a cancellation or a new limit is refused exactly when it names
  something unknown, gives an empty or used id, verifies a verified order or names a cancelled one.
  Otherwise it's recorded as given, and it alters no other limit, nor what any other order or choice
  asks for.
- No dealer, version or option has an empty name, and no order an empty id.
- An amendment is refused exactly when it names an unknown order or version or a cancelled order, or
  the order has a car and the new version needs an option that isn't left for it. That means that
  the limit is 0, or that other customers' cars use it up. An `:option_used_up` refusal holds each
  such option once, and no other.
- An amendment changes its order's version, and nothing else on any dealer's list. If the order had a
  car, it keeps it under the same number, in the new version, and the car's history records that. No
  other customer's car changes, nor does any limit.
- Amending an order to the version that it already has changes nothing.

## What's only tested

- Reading the files, checking their headings and each change's cells so that no cell is ignored,
  passing declines and changes on in order, and which mistake or refusal is named.
- The tie-breaks, and which free car is offered first.
- Which car is taken back, where several would do.
- That no history records the amendment of an order with no car.
- Which option is named, when more than one of a version's options has run out, and the order in
  which a refused amendment names them.
- Putting the proved figures and reasons, and each car's history, into words and tables, and that
  printing doesn't crash.

The library is also compared with a slow model on 4,000 random months, in every award and every word
of the report, before and after each decline, on 6,000 more after each of 20 random changes, and on
2,000 with declines from an earlier list. The built command is checked with 3,000 dealers and
100,000 cars, with and without a thousand changes or 200 amendments. It's timed on one dealer's list
of 40,000, on changes of limits with 32,768 versions, and on each kind of change with 100,000
versions that nobody asks for. Another project imports the library and runs the example.

## What's checked at run time

- The numbers in a month's file are checked against their ranges as it's read.
- `why_waiting`, `list.left_of` and `list.used_of` panic if they're asked about an order or an
  option that the month doesn't have, and so does `list.shortage` for an unknown version. `explain`
  may panic, or name the wrong dealer, if its car is from another allocation.

[NOTES.md](NOTES.md) has the decisions that the spec left open.
