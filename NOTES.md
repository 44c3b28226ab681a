# Notes

## Open questions about the spec
Should a late order's id be refused if it has a line break? A stray quote in the id cells of two
`order` rows makes one long id of all that's between them. That's valid CSV, so for now it's
accepted, and the list shows the long id. In any other column, it's refused as an unknown name or
number.

## Rules that must always hold
1. The factory is never asked for more cars than it makes, or for more of an option than it has.
   That holds after every change, of the limits as they are then.
2. No customer with a verified order waits because of a car for a showroom, after any change.
3. Days when I had nothing to sell never count against me. With the same sales, more days out of
   stock never lower the rate that I'm ranked by.
4. Each car goes to the dealer with the fewest days of supply, of those that can take one.
5. I get my best choice that can be built, and never a car that I didn't ask for.
6. A car that I decline is offered to the others and never again to my showroom, and nobody else
   loses one.
7. If I'm short of history, I'm ranked no slower than the dealers' average, nor than my own rate.
8. I lose a showroom car only to my own decline, a cut in one of its options, or an order that
   lacked room. Every other car keeps its number, its dealer and, unless its own order is amended,
   its version.
9. My customer loses a car only by cancelling, or to a cut that taking back every showroom car
   couldn't meet.
10. My customer who switches version keeps their place on my list, and any car that they had, under
    the same number.
11. No other customer's car changes because of an amendment.
12. No cell of my declines or changes is silently ignored.
13. A decline that names a version never gives up a car of another version.

## Other rules
- A car for a customer's order adds to the dealer's supply, like any award, and can't be declined.
- A dealer that never had stock gets the average rate.
- The neediest dealer gets its first order or best choice that fits, even if another would leave
  options for more cars. So one order for a red hybrid can keep two customers waiting.
- A tie in days of supply goes to the higher rate, then to the dealer with fewer cars, and then to
  the one listed first. Supplies are compared exactly, and only rounded for printing.
- A dealer with no cars has no days of supply, so it comes first, even if it sells nothing. One that
  has a car and is ranked by a rate of zero has an unlimited supply, so it comes last.
- An unverified order gets no car, even if production is left over. It's reported as waiting.
- A waiting order gets one reason: that it isn't verified, or else the first of its version's options
  with a limit of 0, or else the first that orders used up, or else production.
- "Lowest supply" means lowest of the dealers that could take the car. Needier ones that couldn't
  aren't named.
- An award names one used-up option, the first that the version lists, for each higher order or
  choice that's still wanted. It says nothing of those that are filled, declined or unverified.
- A dealer that declines a car is offered no more of that version for its showroom that month. It
  keeps those that it already has, and the declined car stops counting toward its supply.
- A declined car releases its options, and the next dealer gets its own best choice that fits. If
  nobody else can take the car, it isn't built, even if its first dealer's showroom would take
  another version. That dealer's order may get it.
- A decline that names a version that the factory doesn't have is refused like any other mismatch.
  So is one that passes the library `""`: only leaving the version out means any version.
- A car that's declined, taken back or freed keeps its number. Such cars are offered before unused
  production, longest waiting first, so an order may not get the very car that was taken for it.
- For an order, a used-up option is one that customers' cars alone use up. That goes for the
  shortages in its explanation too.
- An order that's verified late, or whose car was taken back, never takes another customer's car,
  even one further down the same list.
- An amended car takes a used-up option from showroom cars. It's refused if other customers' cars
  use the option up or its limit is 0, even when it's switching back to a version that it had.
- An amended car gets the options that it needs before any waiting order is served, whichever dealer
  is needier. An order with no car can be amended to any version, even one that can't be built.
- A cancelled order can't be amended, even to the version that it already has.
- An order that isn't verified can be cancelled. A refused change is named by its number from 1, and
  its cells.
- A change's count is a whole number from 0 to 4,294,967,295. Setting a limit to what it already is
  isn't refused. A cell that holds only spaces counts as filled.
- Declines are fast enough at the cost that README.md gives.
- A month is refused if it names an unknown version or option, repeats a dealer's name or an order's
  id, or has a dealer that was out of stock for longer than the period, or that sold cars while out
  of stock on every day.
- A month is also refused if a dealer's, version's or option's name, or an order's id, is empty,
  since no change could name it. One that's only spaces is accepted.
- Names and ids are compared exactly, so "Brook" and "brook " are two dealers. They're written as
  they are, so a spreadsheet may take one that starts with `=` in `--csv` for a formula.
- Counts of cars, and the total of all sales, are at most 4,294,967,295. A period is 1 to 65,535 days.
- Headings are compared exactly, and only the first that isn't the file's own is named. Blank lines
  are skipped, and so is a row of declines whose two cells are both empty.
- If any decline or change is refused, the command prints no list.
- A second `--declines` or `--changes` is refused as a wrong argument.
