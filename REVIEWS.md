# Reviews

## 2027-01-09, after amendments were added

**No bug found.**

### What was tried
- The built command against a new model, written apart from the project's own, on 15,000 random
  months with up to 50 changes each, over a third of them drawn as amendments. The months had ties,
  limits of 0, options listed twice and very large counts. The reports agreed in every word, and a
  change that the model refused was refused under the right number, with no list.
- About 75 odd files and arguments: cut short, doubled, empty, with a byte-order mark, other line
  endings, repeated keys or columns, control characters in names, and numbers at their limits. Each
  was read correctly or refused with a reason. A full disk is reported.
- Size: a million cars (1 s), 30,000 dealers, 20,000 versions, one raised limit that serves 60,000
  orders, and a thousand changes of each kind but `verify`. Nothing took more than 40 seconds, and
  amendments took about as long as late orders, or less.
- The library from another project: refused amendments, and amending a copy of an allocation.

### For the owner to decide
All but the last two follow from rules in README.md or NOTES.md. The examples use demo/march.json.

1. **Should an amendment to a used-up option be refused?** This is the open question in NOTES.md.
   `amend,,,C-4,Top,,` prints no list until the row is removed, and the message doesn't say which
   option is short. It also means that a customer can't always switch back. After
   `amend,,,B-17,Eco,,` the sunroof goes to C-3, so `amend,,,B-17,Top,,` is refused.
2. **Should an amended car get an option ahead of an older order that's waiting?** After
   `limit,,,,,hybrid,2` and `limit,,,,,sunroof,2`, C-3 waits only for a hybrid. `amend,,,C-4,Sport,,`
   releases one, but takes the last red, so C-3 now waits for red. Had C-4 cancelled and ordered
   again, C-3 would have had a car.
3. **Should a decline name the version?** After `amend,,,C-4,Sport,,`, Ashby's car 4 is taken back as
   a Sport and returns to Ashby as an Eco. If Ashby then declines car 4 from its earlier list, meaning
   the Sport, it loses the Eco and is offered no more Ecos that month, with no warning.
4. **Should `--declines` be allowed beside `--changes`?** With the change `order,Cole,,C-6,Eco,,`, that
   customer has car 7. If Ashby's later decline of car 5 is added to the file of declines, it's applied
   first, and the customer's car silently becomes car 10. README.md warns against this, but the
   command can't tell.
5. **Should a month with an empty order id be refused?** It's accepted, and the order gets a car, but
   no row of changes can name it: `cancel,,,"",,,` is refused with "order must be filled".
6. **Is the speed enough where most cars are for orders?** README.md gives 1 to 6 seconds for a
   thousand changes, or 8 to 14 for large changes of limits. That held with 14,000 customers' cars
   among 100,000. With 56,000, a thousand late orders or amendments took 9 to 10 seconds, and a
   thousand random limits took 31.
