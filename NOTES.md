# Notes

README.md says what *safe*, *usual* and a cup's *last tenth* mean.

## Rules that must always hold
1. Every weight that I'm asked for is a whole number of steps, on a balance that can hold it.
2. If I follow the sheet, even "Add nothing", the pot is safe, counting the color and the base that
   come in through premixes.
3. I'm never asked to take ink out.
4. I'm never asked for more of a premix than is in its cup, or for any of its last tenth.
5. I end with at least the batch that I asked for, and no more than my maximum.
6. Readings that end inside a cup with ink in it never give me a sheet.
7. A line of my files is left out only if it's blank or plainly a comment. Any other line of my
   readings that has a colon is counted or refused.
8. Rounding apart, an ingredient's true error is never below its `lowest` or above its `highest`.
9. No sheet asks me to make a premix that's heavier than `--cup`, by shown weights.
10. An advised `--max` gives me a sheet, with the same `--cup`.
11. If I stop partway through a plan for exactly the batch, with its cups made and no slip, a rescue
    with the same options finishes the pot with no new cup.
12. With `--cup`, a total that the search tries is never passed over if its usual sheet fits.

## Other rules

### The files
- A tolerance has up to two decimal places, and is below 100%. Parts have up to six, and add up to
  at most a billion. No pot or cup holds more than a tonne.
- A number such as 2,500 is refused, since its comma could be a decimal or mark thousands.
- Names ignore case. A line has one entry, and a comment can't follow it.
- A comment may be indented. After a #, only 0 to 9 count as digits. A line that could be an entry
  or a comment is reported before any other mistake in its file.
- In the readings, a premix is listed once, above its doses, and can't be drawn on for more than it
  holds. An ingredient that isn't listed hasn't been poured.
- A reading needn't be whole steps, and its count of loads is a whole number from 1 up. If it names
  a balance, that has to be one of the studio's, and hold the load, even if no balance has an error.
  A reading of 0 g is no load, but names its balance like any other.
- A cup's heading with no ink under it doesn't count, and doesn't stand in for a `[pot]`. A missing
  `[pot]` is reported at the last heading of a cup with ink, unless a line has a mistake.

### Amounts
- An amount that's too heavy for the finest balance is rounded to a larger one's step, where the
  tolerances allow. The largest addition takes up the rounding, and may need two balances. An
  amount above a capacity is weighed in several loads.
- A refusal says so if the balances' errors were counted, and what the cups were limited to.

### Premixes
- An ingredient is premixed only if no whole number of steps of it is within tolerance, and only if
  the recipe has a base. A premix at the batch size is preferred to a larger batch without one.
- A new premix is the strongest of 1 in 10, 1 in 100 and so on, up to 1 in a million, that can
  bring its ingredient within tolerance, and the dose is the one closest to the recipe. If the other
  amounts then don't fit, as with too little base, only the last fraction of a step is premixed, at
  1 in 2, 5, 10, 20 and so on. A premix is never diluted a second time.
- A new cup is the least that holds a quarter more than its dose, unless errors need more or it's
  cut down to `--cup`. So on a 1 g balance, 0.007 g of black takes a cup with 999 g of base, of
  which 7 g is used. What stays in it isn't part of the batch. It gets a name that isn't in use.

### Rescues
- An overpour that's within tolerance at the batch size isn't made up for. A pot that's already big
  enough and within tolerance gets nothing.
- A rescue draws on an earlier cup, at its real strength, if the cup has just that ingredient and
  base, and a dose fits, either for all that's missing or for the last fraction of a step.
- A finish at the batch is only looked for if the usual rescue would make a new cup or refuse. It
  takes the usual amounts for that total, or else the rest of the plan that I began, or else any
  others. Those may come from any cups, even of several colors.

### With a balance's error above 0
- Where the weighings for exact balances aren't safe, the rules above choose with "safe" for "within
  tolerance". So an overpour that may truly be over its tolerance at the batch size is brought back
  to its share.
- A rescue keeps those weighings if they're safe, as a plan does, unless they're a finish at the
  batch. With errors it may need no new cup, and so look for no finish. A pot that exact balances
  finish at 500 g, and safely, can then end at 500.2 g.
- A load never weighs below zero, and its error doesn't depend on the other loads. A dose has its
  cup's true strength, and its error doesn't depend on how much the cup truly holds. If the errors
  could leave a pot or a cup with nothing at all in it, that outcome doesn't count.
- The lightest safe cup is chosen from 1 in 2, 5, 10, 20 and so on up to a million, and the stronger
  wins a tie. Its dose is the closest to the recipe, and the larger if two are as close. If the
  recipe has too little base for that dose, only the last fraction of a step is premixed, and
  failing that, a stronger and heavier cup is made.
- The lightest cup wins even if the pot then takes more loads. It's only just safe for its own dose,
  so a rescue often can't draw on it, and makes another.
- An amount stays in its fewest loads if the pot is safe that way. If only some can, those that
  would take the most loads do. One that moves is shared between two balances at most.
- An amount may leave its closest value to save a load's error, as with 300 g for 300.4 g, but only
  if that saves a premix or a larger batch, and not for a lighter cup.
- A plan may count in a coarser balance's steps, if that balance is truer.

### With `--cup`
- A rescue that's finished at the batch without `--cup` gets the same finish with it.
- If several cups can't be cut down, those earlier in the recipe get their first choice first.
- With errors, a cup that fits only changes if it's no longer safe, or the base no longer allows it,
  once another has changed. If nothing else will do at that total, a heavy cup is cut down and other
  amounts move to a truer balance for it, sooner than the batch grows.
- A rescue whose cup can't fit grows, sooner than end a little smaller. So one of 151 g can grow to
  273 g although 150 g, with a cup that fits, is within tolerance. The smaller one is only given if
  no larger one is found within `--max`.

### Limits of the search
- It tries each of the first 10,000 steps on each side of its starting total, and then strides of up
  to 0.1% of the distance. So at any tolerance, it can miss a total that works.
- All of a plan's amounts are multiples of one balance's step. So with steps of 0.2 g and 0.5 g, it
  won't find a plan that needs both 0.2 g and 0.5 g. Nor will a rescue, unless that's the rest of a
  plan that I began.
- A dose isn't moved off its best value to suit the base, so a base whose tolerance is narrower than
  a step can need a larger batch. On a 1 g balance, 100 g of `black: 0.31 within 5%` and
  `base: 99.69 within 0% base` is refused, though it works with the black `within 1%`.
- An ink within 0% that came partly from a cup can be refused, even where an exact finish exists.
- The search for any other finish at the batch gives up after 20,000 looks, which takes many cups
  and narrow tolerances.
- With errors, a rescue above the batch may miss a dose from an earlier cup that's only just safe,
  mostly where the dose brings all the missing base. It then makes a new cup or a larger batch.
- With errors, where a single load decides it, it can miss the least safe total, and give a larger
  one. On small jobs with very rough balances, that's about one in 4,000. A cup that takes hundreds
  of loads may be heavier than the lightest.
- With `--cup`, a total that has no usual sheet is passed over, even if another strength would suit
  its base. At most 1,000 combinations of cups are tried for a total, which only a very narrow base
  can use up. Rarely, a larger `--cup` gives a larger batch.
