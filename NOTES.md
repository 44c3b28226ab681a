# Notes

## Open questions about the spec
- **Does a car for a customer's order add to the dealer's days of supply?** Here it does, like any
  award. Otherwise one dealer would have all its orders filled before the next had any.
- **What's the selling rate of a dealer that had nothing to sell on any day?** Here it's the rate of
  all the dealers together, since a rate of zero would count those days against it.
- **Does an empty lot come first even if it sells nothing?** Here it does, so it can take the last car
  from a fast seller that has one. The alternative is to rank it last.
- **Is a declined car offered again in the same version?** Here it hasn't been built yet, so its
  options are released, and the next dealer gets its own best choice that fits. If nobody else can
  take it, it isn't built, even if the dealer that declined it would take another version.
- **May a dealer decline a customer's car?** Here it may not. Releasing that car's options could
  leave another customer waiting behind showroom cars that are already promised.
- **Should as many cars as possible be built?** Here the neediest dealer gets its best choice, even
  if a lower one would have left options for more cars, or for more orders. So one order for a red
  hybrid can keep two customers waiting, one for red and one for a hybrid.
- **How much should an explanation say?** Here "lowest supply" means lowest of the dealers that could
  take the car, and needier ones that couldn't aren't named. Nor is a higher choice that the dealer
  filled or declined, or a second reason why an order waits. Each would make the lines longer.
- **Are "Brook" and "brook " two dealers?** Here they are, and the same goes for order ids, so one
  that's entered in two spellings is served twice. The alternative is to refuse near matches.
- **Will a month have thousands of declines, and long lists of choices?** Here it's taken not to.
  With 200 choices per dealer, 2,000 declines can take 80 s on each run. An index of who still wants
  each version would avoid that, and be one more thing to keep true.

## Rules that must always hold
1. The factory is never asked for more cars than it makes, or for more of an option than it has.
2. No customer with a verified order waits because of a car for a showroom.
3. Days when I had nothing to sell never count against me. With the same sales, more days out of
   stock never lower the rate that I'm ranked by.
4. Each car goes to the dealer with the fewest days of supply, of those that can take one.
5. I get my best choice that can be built, and never a car that I didn't ask for.
6. A car that I decline is offered to the others and never again to me, and nobody else loses one.
7. If I'm short of history, I'm ranked no slower than the dealers' average, nor than my own rate.

## Other rules
- A tie in days of supply goes to the faster seller, then to the dealer with fewer cars, and then to
  the one listed first. Supplies are compared exactly, and only rounded for printing.
- A dealer with no cars has no days of supply, even if it sold nothing. One that has a car and is
  ranked by a rate of zero has an unlimited supply, so it comes last.
- An unverified order gets no car, even if production is left over. It's reported as waiting.
- A waiting order gets one reason: that it isn't verified, or else the first of its version's options
  with a limit of 0, or else the first that orders used up, or else production.
- An award names one used-up option, the first that the version lists, for each higher order or
  choice that's still wanted. It says nothing of those that are filled, declined or unverified.
- A dealer that declines a car is offered no more of that version for its showroom that month. It
  keeps those that it already has, and the declined car stops counting toward its supply.
- A declined car keeps its number. Declined cars are offered before unused production, longest
  waiting first, and one that nobody can take isn't built.
- A month is refused if it names an unknown version or option, repeats a dealer's name or an order's
  id, or has a dealer that was out of stock for longer than the period, or that sold cars while out
  of stock on every day. Names are compared exactly as they're spelled.
- Counts of cars, and the total of all sales, are at most 4,294,967,295. A period is 1 to 65,535 days.
- If any decline is refused, the command prints no list.
- A second `--declines` is refused as a wrong argument.
- `--csv` writes names as they are, so a spreadsheet may take one that starts with `=` for a formula.
