# Reviews

Bugs 1 to 5 below have since been mended. NOTES.md and README.md say what holds today.

## 2027-01-07, at fe5f944

I ran some 45,000 drawn jobs through the built program: plans and rescues, on one to four balances,
with and without errors and `--cup`. On 14,000 of them a separate model, in exact fractions, followed
every sheet. On the rest I looked for a plainly better answer. By hand I tried odd names, numbers and
options, files that were doubled, cut short or not UTF-8, and a sheet piped back in.

No drawn job gave a panic, an unsafe pot, a load that can't be weighed, a scraped cup or a cup over
`--cup`. Every advised `--max` that I tried worked. The slowest job that I timed took 27 s.

### Bugs

**1. A reading is dropped if its ink's name begins with `[` and its balance's name ends with `]`.**
It takes both names, so it's rare, but it spoils the batch.

    recipe:    base: 55 within 2% base
               yellow: 38 within 1%
               [C41] blue: 7 within 1%
    balances:  fine [2]: step 0.1 g capacity 300 g error 0.05 g
    readings:  base: 137.5 g on fine [2]
               yellow: 95 g on fine [2]
               [C41] blue: 21.3 g on fine [2]

    rescue recipe readings --balances balances --batch 250

- Right: count the 21.3 g of blue and grow to 304.3 g, as it does if the balance is `fine two`, or
  else refuse. `plan` accepts these names and prints them. Rule 7 in NOTES.md says that a line is
  left out only if it's blank or plainly a comment.
- Seen: exit 0. It shows 0 g of blue in the pot, and asks for 17.5 g more. Following the sheet leaves
  the blue 104% over, where 1% is allowed.

**2. With errors and `--cup`, a total whose usual sheet fits is passed over.**

    recipe:    base: 80 within 5% base
               red: 17.5 within 1%
               black: 2.5 within 5%
    balances:  bench: step 1 g capacity 3000 g error 1 g

    plan recipe --balances balances --batch 225 --cup 1000

- Right: a sheet for 232 g, which is within the maximum of 236.25 g. Step 4 in NOTES.md grows the
  batch "to the next total whose usual sheet fits". `--batch 232` without `--cup` has cups of 995 g
  and 335 g, and `--batch 230 --cup 1000` gives that very sheet.
- Seen: exit 1, "found no way ... There is one with 256 g: pass --max 256."
- Of 2,253 jobs with three inks and errors, where `--cup` made the batch grow, at least 6 grew 10% or
  more too far, with no strides involved. NOTES.md admits to about one miss in 4,000.

**3. With errors and `--cup`, the batch grows although another strength would do.**

    recipe:    base: 20 within 2% base
               red: 77.5 within 1%
               black: 2.5 within 5%
    balances:  fine: step 0.1 g capacity 500 g error 0.1 g

    plan recipe --balances balances --batch 44 --cup 50

- Right: a sheet for 44 g, by step 2. The usual sheet is for 44 g, with a cup of 97 g at 1 in 2. A cup
  of 10 g black and 40 g base fits. Its dose of 5.5 g is exactly the recipe, with 34.1 g of red and
  4.4 g of base. Given those as readings, `rescue` calls the pot safe: "Add nothing."
- Seen: exit 1, "found no way ... There is one with 48 g: pass --max 48."
- Likewise with base 10 within 5%, red 89.5 within 2% and black 0.5 within 10%, on a 1 g balance with
  an error of 0.5 g. `--batch 250 --cup 250` makes 254 g, though 250 g is safe with 25 g of a cup of
  12 g black and 228 g base, 224 g of red and 1 g of base.

### For the owner to decide
These follow README.md or NOTES.md, but could cost ink.

- **A slip in a heading still gives a sheet.** In examples/readings.txt, type `[pto]` and add a
  `[pot]` at the end: it asks for the whole 250 g again. Or leave out `[premix 1]`: the cup counts as
  in the pot, and the rescue grows to 666.7 g, for black that isn't there. Only the top of the sheet
  shows either.
- **An ink can still drop out of a recipe.** `#C41 blue 4 within 1%`, with its colon forgotten, is a
  comment, and the sheet has no blue. Without the `#` it's refused.
- **Any line in brackets is a heading,** and one with no ink under it is ignored. So
  `[błękit: 21.3 g]` at the end of the readings is left out, with no message.
- **The search's strides miss totals at ordinary tolerances,** and not only at 0%. With base 40
  within 1%, red 59.97 within 5% and black 0.03 within 1%, on `step 0.01 g capacity 200 g error
  0.01 g`, `--batch 100 --max 282 --cup 50` is refused and advises 285 g. `--batch 280.01` works.
- **A rescue can grow the batch when nothing was overpoured.** If a plan had to be larger than the
  batch, and you stop partway and run `rescue` with the same `--batch`, what you poured counts as an
  overpour. One plan of 232 g ended at 391.1 g, with three more cups. About 2% of such rescues, on
  hard recipes, grew by more than a tenth.
- **A larger `--cup` can give a larger batch.** One rescue from two earlier cups ended at 54 g with
  `--cup 8` or with no limit, and at 64 g with `--cup 13`. That was the only one in 10,000 jobs.

## 2027-01-07, second review, at d79aad4

The first review judged each sheet alone, so I compared answers with each other. The three bugs
above aren't mended yet, and I didn't try them again.

- On 10,500 drawn jobs I reordered the files, added a balance, doubled a tolerance, halved the
  errors, and gave the finished sheet back as readings. Every finished sheet got "Add nothing". Every
  advised `--max` worked, and no smaller one that I tried did. Without `--cup`, every answer was the
  same as at 6f16e97, before that ticket.
- On 15,700 plans I stopped partway, with no slip, and ran `rescue` wherever the plan was for exactly
  the batch. The rest of the plan is then a known answer. Both bugs below came from this.
- I timed 2,100 hard jobs of 6 to 13 inks. The slowest took 13 s, and none panicked.
- By hand I tried pigment names with colons (`PB15:3` beside `PB15`), names with "on" in them, a
  link, swapped and joined files, 200,000 readings, and small overpours on the README's sheets.

I saw no wrong color. Both bugs waste ink or refuse a pot that can be finished.

### Bugs
`GREEN` stands for examples/green.txt, and `REAL` for examples/real-balances.txt. These differ from
the first review's rescue that grows: here the plan is for exactly the batch.

**4. A rescue asks for a new premix and a step more than the batch, when the pot can be finished at
the batch with what's there.** These readings are the cup and two lines of the sheet for
`plan GREEN --balances REAL --batch 200`, weighed just as it says.

    [premix 1]
    clear base: 3 x 300 g on fine
    clear base: 15.4 g on fine
    czerń: 4.6 g on fine
    [pot]
    błękit: 14 g on fine
    premix 1: 6 g on fine

    rescue GREEN readings --balances REAL --batch 200

- Right: add 104 g of base and 76 g of żółć, for 200 g. It gives that sheet with `--max 200`. Nothing
  is over its tolerance, and NOTES.md says that such an overpour "isn't made up for".
- Seen: exit 0. It asks for those two, and for a new cup of **93,000 g**, in 311 loads, of which 0.1 g
  goes into the pot. That makes 200.1 g. With `--cup 1000` it makes a cup of 980 g, and 373.4 g of ink.
- The README's own sheet for 250 g does it too. With only the dose of 7.5 g left to add, it asks for a
  new cup of 820 g, while the cup of 800 g stands unused.
- It happens with exact balances as well. Take `base: 70 within 2% base` and `red: 20 within 1%`, on
  `bench: step 1 g capacity 3000 g`, with `--batch 150` and the reading `base: 117 g`. Adding 33 g of
  red finishes it, as the plan said. The rescue adds a premix too, and makes 151 g.

**5. With errors, a rescue misses a safe dose from an earlier cup, and grows or is refused.** These
readings are all of the sheet for `plan GREEN --balances REAL --batch 50`, but for one dose.

    [premix 1]
    clear base: 68 g on fine
    błękit: 17 g on fine
    [premix 2]
    clear base: 3000 g on bench
    clear base: 5 x 300 g on fine
    clear base: 95.4 g on fine
    czerń: 4.6 g on fine
    [pot]
    clear base: 6 g on fine
    żółć: 19 g on fine
    premix 2: 7.5 g on fine

    rescue GREEN readings --balances REAL --batch 50 --max 52.5

- Right: add 17.5 g of premix 1, for 50 g. With that line in the readings, it says "Add nothing".
  NOTES.md says that a rescue draws on an earlier cup if a dose fits.
- Seen: exit 1, "found no way ... There is one with 63 g: pass --max 63." With no `--max`, it makes
  63 g, with new cups of 374.8 g and 30,200 g. Unlike bug 4, `--max 50` can't get the right sheet.
- Likewise with `base: 40 within 2% base` and `red: 6 within 3%`, on `post: step 2 g capacity 5000 g
  error 2 g`. Make the cup of the plan for 150 g, and pour its 52 g of base. The dose of 98 g would
  finish it, but `--batch 150 --max 160` is refused, and advises 178 g.
- With errors and `--max` at the batch, over 1 in 100 of my stopped plans were refused. NOTES.md
  admits to about one miss in 4,000, on very rough balances.

### For the owner to decide
- **With errors, the smallest slip can ask for a cup of hundreds of kilograms.** Follow the README's
  sheet for 250 g on `REAL`, but pour 7.6 g of premix 1 for 7.5 g. The rescue makes 257.1 g, with a new
  cup of 501,500 g. Pouring 0.3 g too much base takes a cup of 252,000 g. This follows the rules: a
  cup is only just safe, a premix comes before a larger batch, and the limit is a tonne. `--cup 1000`
  avoids it, and makes 426.7 g, but the sheet doesn't suggest that. Should `--cup` have a default?
- **A refusal's advice can lead to such a cup too.** `plan GREEN --balances REAL --batch 25` advises
  `--max 29.2`, whose sheet has a cup of 142,800 g. `--batch 40` needs one of 5,700 g.
