# Reviews

## 2027-01-07, at fe5f944

I ran some 45,000 drawn jobs through the built program: plans and rescues, on one to four balances,
with and without errors and `--cup`. On 14,000 of them a separate model, in exact fractions, followed
every sheet. On the rest I looked for a plainly better answer. By hand I tried odd names, numbers and
options, files that were doubled, cut short or not UTF-8, and a sheet piped back in.

No drawn job gave a panic, an unsafe pot, a load that can't be weighed, a scraped cup or a cup over
`--cup`. Every advised `--max` that I tried worked. The slowest job that I timed took 27 s.

### Bugs

**1. A reading is dropped if its ink's name begins with `[` and its balance's name ends with `]`.**
It takes both names, so it's rare, but it spoils the batch.

    recipe:    base: 55 within 2% base
               yellow: 38 within 1%
               [C41] blue: 7 within 1%
    balances:  fine [2]: step 0.1 g capacity 300 g error 0.05 g
    readings:  base: 137.5 g on fine [2]
               yellow: 95 g on fine [2]
               [C41] blue: 21.3 g on fine [2]

    rescue recipe readings --balances balances --batch 250

- Right: count the 21.3 g of blue and grow to 304.3 g, as it does if the balance is `fine two`, or
  else refuse. `plan` accepts these names and prints them. Rule 7 in NOTES.md says that a line is
  left out only if it's blank or plainly a comment.
- Seen: exit 0. It shows 0 g of blue in the pot, and asks for 17.5 g more. Following the sheet leaves
  the blue 104% over, where 1% is allowed.

**2. With errors and `--cup`, a total whose usual sheet fits is passed over.**

    recipe:    base: 80 within 5% base
               red: 17.5 within 1%
               black: 2.5 within 5%
    balances:  bench: step 1 g capacity 3000 g error 1 g

    plan recipe --balances balances --batch 225 --cup 1000

- Right: a sheet for 232 g, which is within the maximum of 236.25 g. Step 4 in NOTES.md grows the
  batch "to the next total whose usual sheet fits". `--batch 232` without `--cup` has cups of 995 g
  and 335 g, and `--batch 230 --cup 1000` gives that very sheet.
- Seen: exit 1, "found no way ... There is one with 256 g: pass --max 256."
- Of 2,253 jobs with three inks and errors, where `--cup` made the batch grow, at least 6 grew 10% or
  more too far, with no strides involved. NOTES.md admits to about one miss in 4,000.

**3. With errors and `--cup`, the batch grows although another strength would do.**

    recipe:    base: 20 within 2% base
               red: 77.5 within 1%
               black: 2.5 within 5%
    balances:  fine: step 0.1 g capacity 500 g error 0.1 g

    plan recipe --balances balances --batch 44 --cup 50

- Right: a sheet for 44 g, by step 2. The usual sheet is for 44 g, with a cup of 97 g at 1 in 2. A cup
  of 10 g black and 40 g base fits. Its dose of 5.5 g is exactly the recipe, with 34.1 g of red and
  4.4 g of base. Given those as readings, `rescue` calls the pot safe: "Add nothing."
- Seen: exit 1, "found no way ... There is one with 48 g: pass --max 48."
- Likewise with base 10 within 5%, red 89.5 within 2% and black 0.5 within 10%, on a 1 g balance with
  an error of 0.5 g. `--batch 250 --cup 250` makes 254 g, though 250 g is safe with 25 g of a cup of
  12 g black and 228 g base, 224 g of red and 1 g of base.

### For the owner to decide
These follow README.md or NOTES.md, but could cost ink.

- **A slip in a heading still gives a sheet.** In examples/readings.txt, type `[pto]` and add a
  `[pot]` at the end: it asks for the whole 250 g again. Or leave out `[premix 1]`: the cup counts as
  in the pot, and the rescue grows to 666.7 g, for black that isn't there. Only the top of the sheet
  shows either.
- **An ink can still drop out of a recipe.** `#C41 blue 4 within 1%`, with its colon forgotten, is a
  comment, and the sheet has no blue. Without the `#` it's refused.
- **Any line in brackets is a heading,** and one with no ink under it is ignored. So
  `[błękit: 21.3 g]` at the end of the readings is left out, with no message.
- **The search's strides miss totals at ordinary tolerances,** and not only at 0%. With base 40
  within 1%, red 59.97 within 5% and black 0.03 within 1%, on `step 0.01 g capacity 200 g error
  0.01 g`, `--batch 100 --max 282 --cup 50` is refused and advises 285 g. `--batch 280.01` works.
- **A rescue can grow the batch when nothing was overpoured.** If a plan had to be larger than the
  batch, and you stop partway and run `rescue` with the same `--batch`, what you poured counts as an
  overpour. One plan of 232 g ended at 391.1 g, with three more cups. About 2% of such rescues, on
  hard recipes, grew by more than a tenth.
- **A larger `--cup` can give a larger batch.** One rescue from two earlier cups ended at 54 g with
  `--cup 8` or with no limit, and at 64 g with `--cup 13`. That was the only one in 10,000 jobs.
