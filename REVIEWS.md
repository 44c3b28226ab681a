# Reviews

## 2027-01-09, after amendments were added

**No bug found.**

### What was tried
- The built command against a new model, written apart from the project's own, on 15,000 random
  months with up to 50 changes each, over a third of them drawn as amendments. The months had ties,
  limits of 0, options listed twice and very large counts. The reports agreed in every word, and a
  change that the model refused was refused under the right number, with no list.
- About 75 odd files and arguments: cut short, doubled, empty, with a byte-order mark, other line
  endings, repeated keys or columns, control characters in names, and numbers at their limits. Each
  was read correctly or refused with a reason. A full disk is reported.
- Size: a million cars (1 s), 30,000 dealers, 20,000 versions, one raised limit that serves 60,000
  orders, and a thousand changes of each kind but `verify`. Nothing took more than 40 seconds, and
  amendments took about as long as late orders, or less.
- The library from another project: refused amendments, and amending a copy of an allocation.

### For the owner to decide
All but the last two follow from rules in README.md or NOTES.md. The examples use demo/march.json.

1. **Should an amendment to a used-up option be refused?** This is the open question in NOTES.md.
   `amend,,,C-4,Top,,` prints no list until the row is removed, and the message doesn't say which
   option is short. It also means that a customer can't always switch back. After
   `amend,,,B-17,Eco,,` the sunroof goes to C-3, so `amend,,,B-17,Top,,` is refused.
2. **Should an amended car get an option ahead of an older order that's waiting?** After
   `limit,,,,,hybrid,2` and `limit,,,,,sunroof,2`, C-3 waits only for a hybrid. `amend,,,C-4,Sport,,`
   releases one, but takes the last red, so C-3 now waits for red. Had C-4 cancelled and ordered
   again, C-3 would have had a car.
3. **Should a decline name the version?** After `amend,,,C-4,Sport,,`, Ashby's car 4 is taken back as
   a Sport and returns to Ashby as an Eco. If Ashby then declines car 4 from its earlier list, meaning
   the Sport, it loses the Eco and is offered no more Ecos that month, with no warning.
4. **Should `--declines` be allowed beside `--changes`?** With the change `order,Cole,,C-6,Eco,,`, that
   customer has car 7. If Ashby's later decline of car 5 is added to the file of declines, it's applied
   first, and the customer's car silently becomes car 10. README.md warns against this, but the
   command can't tell.
5. **Should a month with an empty order id be refused?** It's accepted, and the order gets a car, but
   no row of changes can name it: `cancel,,,"",,,` is refused with "order must be filled".
6. **Is the speed enough where most cars are for orders?** README.md gives 1 to 6 seconds for a
   thousand changes, or 8 to 14 for large changes of limits. That held with 14,000 customers' cars
   among 100,000. With 56,000, a thousand late orders or amendments took 9 to 10 seconds, and a
   thousand random limits took 31.

## 2027-01-09, a second review of the same program

**One bug, in speed. No wrong answer found.**

### Bug: a few changes of limits take minutes when there are many versions
**Input.** This script writes a month of 3,000 dealers, 100,000 cars and 60,000 orders, in which
every mix of N options is a version. Run it as `python3 gen.py N HYBRIDS > month.json`.

```python
import json, random, sys
n, hybrid = int(sys.argv[1]), int(sys.argv[2])
r = random.Random(1)
options = ["hybrid"] + [f"option {i}" for i in range(1, n)]
versions = {f"V{v}": [o for i, o in enumerate(options) if v >> i & 1] for v in range(2**n)}
pick = lambda: f"V{r.randrange(2**n)}"
dealers = [{"name": f"D{d}", "sold": r.randrange(1, 60), "days_out_of_stock": 0,
            "in_stock": r.randrange(10), "in_transit": 0,
            "orders": [{"id": f"{d}-{k}", "version": pick(), "verified": True} for k in range(20)],
            "choices": [{"version": pick(), "quantity": 10} for _ in range(10)]}
           for d in range(3000)]
limits = {**{o: 40000 for o in options}, "hybrid": hybrid}
json.dump({"factory": {"production": 100000, "limits": limits, "versions": versions},
           "period_days": 30, "dealers": dealers}, sys.stdout)
```

Then run `tmp/main month.json --changes changes.csv`, with one of these under the usual headings:
- **One change,** with HYBRIDS 0: `limit,,,,,hybrid,40000`. A late supplier delivers.
- **Ten changes,** with HYBRIDS 40000: `limit,,,,,hybrid,0` and `limit,,,,,hybrid,40000`, and the same
  pair for each of `option 1` to `option 4`. Five parts each stop and come back.
- **A thousand changes,** with HYBRIDS 40000: `limit,,,,,hybrid,20000` and `limit,,,,,hybrid,25000`,
  in turn.

**The right answer** is a list in seconds. The ticket that added changes says "A thousand changes to
a month of 3,000 dealers and 100,000 cars should take seconds". README.md gives 8 to 14 seconds for
a thousand large changes of limits, and sets no bound on versions.

**What the program did.** It printed a list, after this long:

| N | Versions | No changes | One change | Ten changes | A thousand changes |
|-|-|-|-|-|-|
| 8 | 256 | 0.3 s | 1.3 s | 7 s | 99 s |
| 12 | 4,096 | 0.3 s | 5.6 s | 30 s | **394 s** |
| 15 | 32,768 | 0.4 s | **44 s** | **207 s** | not run |

Every later run pays that again, since the command replays the whole file. Versions that nobody asks
for count too: padding the first row's month to 32,768, with copies of its versions under new names,
took the one change from 1.3 s to 20 s, for the same report. It also happens with fewer orders. With
about 15,000 orders and 20,000 versions, each with 5 to 15 of 40 options, a thousand random limits
took 191 s. This goes beyond item 6 above, where nothing took over 40 s.

### What else was tried
- Larger months against a new model, written apart from the project's own: 603 months of up to 150
  dealers, 1,200 cars, 60 versions and 30 options, with about 250 changes each. Names had quotes,
  commas, line breaks, `#`, `=` and other scripts. `--csv` agreed in every cell, and the text report
  never crashed.
- The wrong file in each place, including the command's own `--csv`. Also links, slow pipes, missing
  headings, extra columns, other encodings and numbers as spreadsheets write them. See item 2 below.
- Other shapes at full size: 1 to 30 dealers, 2,000 options, 10,000 declines (5 s), a thousand
  `verify` rows (4 s), and the text report with long histories (120 MB, in 700 MB of memory).
- The library from another project: a month written to JSON and read back, extreme car numbers and
  limits, and no dealers. The compiler refused four ways of editing an allocation from outside.

### For the owner to decide
The examples use demo/march.json.

1. **Should a limit that's restored give the cars back?** After `limit,,,,,hybrid,2` and then
   `limit,,,,,hybrid,4`, Ashby's two Ecos stay with Brook as Bases. Ashby is left with 2.5 days of
   supply against Brook's 14.0, and two hybrids go unused. That follows the rules, but it means that a
   mistaken cut can't be undone by a later row.
2. **Should extra CSV columns be refused, as unknown fields in a month are?** They're ignored, which
   lets two slips in a hand-typed file pass with no warning. With a last column `note`,
   `limit,,,,,hybrid,1,000` sets the limit to 1. And under `car,dealer,note`, the rows `5,Ashby,"` and
   `7,Ashby,"`, with ditto marks, are read as one row, so car 7 isn't declined. Both are valid CSV.
