# Notes

## Rules that must always hold
1. The factory is never asked for more cars than it makes, or for more of an option than it has.
   That holds after every change, of the limits as they are then.
2. No customer with a verified order waits because of a car for a showroom, after any change.
3. Days when a dealer had nothing to sell never count against it. With the same sales, more days out
   of stock never lower the rate that it's ranked by. If it's short of history, it's ranked no
   slower than the dealers' average, nor than its own rate.
4. Each car goes to the dealer with the fewest days of supply, of those that can take one.
5. A dealer gets its best choice that can be built, and never a car that it didn't ask for.
6. A showroom loses a car only to its own decline, a cut in one of the car's options, or an order
   that lacked room. A customer loses one only by cancelling, or to a cut that taking back every
   showroom car couldn't meet. Every other car keeps its number, its dealer and, unless its own
   order is amended, its version.
7. A declined car is offered to the other dealers, and never again to the showroom that declined it.
   A decline that names a version never gives up a car of another version.
8. A customer who switches version keeps their place on the dealer's list, and any car that they
   had, under the same number. No other customer's car changes.
9. No cell of a file of declines or changes is silently ignored.

## Other rules
These are the ones that neither SPEC.md nor README.md gives.

### Whose turn it is
- A tie in days of supply goes to the higher rate, then to the dealer with fewer cars, and then to
  the one listed first. Supplies are compared exactly, and only rounded for printing.
- A dealer with no cars has no days of supply, so it comes first, even if it sells nothing. One that
  has a car and is ranked by a rate of zero has an unlimited supply, so it comes last.

### Explanations
- "Lowest supply" means lowest of the dealers that could take the car. Needier ones that couldn't
  aren't named.
- An award names one used-up option, the first that the version lists, for each higher order or
  choice that's still wanted. It says nothing of those that are filled, declined or unverified.
- A waiting order gets one reason: that it isn't verified, or else the first of its version's
  options with a limit of 0, or else the first that orders used up, or else production.

### Declines and changes
- A car that's declined, taken back or freed releases its options, and stops counting toward its
  dealer's supply. Such cars are offered before unused production, longest waiting first, so an
  order may not get the very car that was taken for it.
- Whoever gets a declined car gets its own best choice that fits. If nobody else can take the car,
  it isn't built, even if its first dealer's showroom would take another version. That dealer's
  order may get it.
- A decline that names a version that the factory doesn't have is refused like any other mismatch.
  So is one that passes the library `""`: only leaving the version out means any version.
- An order with no car can be amended to any version, even one that can't be built. One with a car
  has no special right to a version that it had before, and a cancelled one can't be amended even to
  the version that it has.
- An order that isn't verified can be cancelled, and a limit can be set to what it already is.
- A refused change is named by its number from 1, and its cells.

### Files and arguments
- A month is refused if it names an unknown version or option, repeats a dealer's name or an order's
  id, has an empty name or id, or has sales that add up to more than 4,294,967,295. So is one with a
  dealer that was out of stock for longer than the period, or sold cars while out of stock every
  day.
- Counts of cars, and a change's count, are whole numbers from 0 to 4,294,967,295. A period is 1 to
  65,535 days.
- Names, ids and headings are compared exactly, so "Brook" and "brook " are two dealers, and a name
  or a cell that holds only spaces isn't empty.
- Names and ids are written as they are, so a spreadsheet may take one that starts with `=` in
  `--csv` for a formula.
- Of the headings that aren't a file's own, only the first is named. Blank lines are skipped, and so
  is a row of declines whose two cells are both empty.
- A second `--declines` or `--changes` is refused as a wrong argument.
