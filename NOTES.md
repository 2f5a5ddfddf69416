# Notes

## Rules that must always hold
1. Every weight that I'm asked for is a whole number of steps, on a balance that can hold it.
2. If I follow the sheet, and no load is off by more than its balance's error, every ingredient
   truly ends within its tolerance, counting the color and the base that come in through premixes.
3. I'm never asked to take ink out.
4. I'm never asked for more of a premix than is in its cup, or for the last tenth of what the cup
   was made with. Leaving exactly a tenth is fine.
5. I end with at least the batch that I asked for, and no more than my maximum.
6. Readings that end inside a cup with ink in it never give me a sheet.
7. A line of my files is left out only if it's blank or plainly a comment. Any other line of my
   readings that has a colon is counted or refused.
8. Rounding apart, an ingredient's true error is never below its `lowest` or above its `highest`.
9. No sheet asks me to make a premix that's heavier than `--cup`, by shown weights.
10. An advised `--max` gives me a sheet, with the same `--cup`.
11. If I stop partway through a plan for exactly the batch, with its cups made and no slip, a rescue
    with the same options finishes the pot with no new cup.
12. With `--cup`, a total that the search tries is never passed over if its usual sheet fits.

## Other rules
- A tolerance is relative, even for a trace: 5% on a black that is 0.02% of the recipe allows 0.019%
  to 0.021%.
- A batch is never short, and a plan may be up to 5% over unless `--max` says otherwise.
- A recipe with no base gets no premix.
- An ingredient is premixed only if no whole number of steps of it is within tolerance. A premix at
  the batch size is preferred to a larger batch without one.
- A new premix is the strongest of 1 in 10, 1 in 100 and so on, up to 1 in a million, that can
  bring its ingredient within tolerance, and the dose is the one closest to the recipe. If the other
  amounts then don't fit, as with too little base, only the last fraction of a step is premixed, at
  1 in 2, 5, 10, 20 and so on. A premix is never diluted a second time.
- A dose isn't moved off its best value to suit the base, so a base whose tolerance is narrower than
  a step can need a larger batch. On a 1 g balance, 100 g of `black: 0.31 within 5%` and
  `base: 99.69 within 0% base` is refused, though it works with the black `within 1%`.
- Without `--cup`, a premix has no limit below a tonne. On a 1 g balance, 0.007 g of black takes a
  cup with 999 g of base, of which 7 g is used.
- A new cup holds at least a quarter more than its dose, unless it's cut down to `--cup`. It gets no
  room to spare for a rescue. What stays in it isn't part of the batch.
- A rescue draws on an earlier cup, at its real strength, if the cup has just that ingredient and
  base, and a dose fits, either for all that's missing or for the last fraction of a step. If the
  best dose would take some of the cup's last tenth, a smaller one that's within tolerance is used.
  Otherwise it makes a new premix, under a name that isn't in use.
- Where those rules would make a new cup or refuse, a rescue first looks for a finish at exactly the
  batch with no new cup. It takes the usual amounts for that total, or else the rest of the plan
  that I began, or else any others. Those may come from any cups, even of several colors. A rescue
  that needs no new cup stays as it is, even if it ends above the batch.
- The search for those other amounts gives up after 20,000 looks, which takes many cups and narrow
  tolerances.
- An overpour that's within tolerance at the batch size isn't made up for. A pot that's already big
  enough and within tolerance gets nothing.
- An amount that's too heavy for the finest balance is rounded to a larger one's step, where the
  tolerances allow. The largest addition takes up the rounding, and may need two balances. An
  amount above a capacity is weighed in several loads.
- All of a plan's amounts are multiples of one balance's step. So with steps of 0.2 g and 0.5 g, it
  won't find a plan that needs both 0.2 g and 0.5 g. Nor will a rescue, unless that's the rest of a
  plan that I began.
- The search tries each of the first 10,000 steps on each side of its starting total, and then
  strides of up to 0.1% of the distance. So at any tolerance, it can miss a total that works.
- An ink within 0% that came partly from a cup can be refused, even where an exact finish exists.
- A tolerance has up to two decimal places, and is below 100%. Parts have up to six, and add up to
  at most a billion. No pot or cup holds more than a tonne.
- A number such as 2,500 is refused, since its comma could be a decimal or mark thousands.
- Only a line feed and a carriage return end a line.
- Names ignore case. A line has one entry, and a comment can't follow it.
- A comment may be indented. After a #, only 0 to 9 count as digits. A line that could be an entry
  or a comment is reported before any other mistake in its file.
- In the readings, a premix is listed once, above its doses, and can't be drawn on for more than it
  holds. A heading with no ink under it doesn't count. An ingredient that isn't listed hasn't been
  poured. A reading needn't be whole steps.
- A reading's count of loads is a whole number from 1 up. If it names a balance, that has to be one
  of the studio's, and hold the load, even if no balance has an error.
- A cup's heading is refused if its name begins with `#` and no digit comes straight after it.
- Readings with no `[pot]` after their last cup with ink are refused at that cup's heading. An empty
  cup's heading doesn't stand in for the `[pot]`. If a line has a mistake, that's reported first.

### With a balance's error above 0
- Each load may truly weigh up to its balance's error more or less than shown, never below zero,
  whatever the other loads do. A dose has its cup's true strength. A reading of 0 g is no load.
- A pot is safe if every true share is within tolerance however the errors fall, and exactly on the
  limit is safe. Every sheet ends with a safe pot, even "Add nothing". The batch, the maximum and
  what's left in a cup go by shown weights.
- Every reading names its balance, even a reading of 0 g.
- If the sheet that exact balances would get is safe, a plan keeps its weighings. Otherwise the
  rules above choose, with "safe" for "within tolerance". Moving an amount to a truer balance comes
  first, even in more loads, then a premix, and last a larger batch.
- A rescue keeps them too, unless they came from the search for a finish at the batch. With errors,
  that search only runs if the rescue would still make a new cup or refuse. So a pot that exact
  balances finish at 500 g, and safely, can end at 500.2 g.
- Above the batch, a rescue may miss a dose from an earlier cup that's only just safe, mostly where
  the dose brings all the missing base. It then makes a new cup or a larger batch.
- A new cup is then the lightest that keeps its ingredient safe, of 1 in 2, 5, 10, 20 and so on up
  to a million, and the stronger on a tie. Its dose is the closest to the recipe, and the larger if
  two are as close. If the recipe has too little base for that dose, only the last fraction of a
  step is premixed, and failing that, a stronger and heavier cup is made.
- The lightest cup wins even if the pot then takes more loads. It's only just safe for its own dose,
  so a rescue often can't draw on it, and makes another.
- An amount stays in its fewest loads if the pot is safe that way. If only some can, those that
  would take the most loads do. One that moves is shared between two balances at most.
- An amount may leave its closest value to save a load's error, as with 300 g for 300.4 g, but only
  if that saves a premix or a larger batch.
- A plan may count in a coarser balance's steps, if that balance is truer.
- An overpour that may truly be over its tolerance at the batch size is brought back to its share.
- Where a single load decides it, the search can miss the least safe total, and give a larger one.
  On small jobs with very rough balances, that's about one in 4,000.
- A cup that takes hundreds of loads may be heavier than the lightest.
- A dose's error doesn't depend on how much its cup truly holds. If the errors could leave a pot or
  a cup with nothing at all in it, that outcome has no shares, and doesn't count.
- `lowest` and `highest` are the least and the greatest error that an ingredient could truly have.
- A refusal says that the balances' errors were counted.

### With `--cup`
- It has no default. It's the most that each new premix may weigh, and exactly that much fits. A cup
  in the readings may be any size.
- If all the new cups on the usual sheet, the one without `--cup`, fit, I get that sheet. A cup
  that's too heavy takes the first of these that will do:
  1. It keeps its strength and its dose, and is cut down to the heaviest size that fits, in whole
     steps. The rest of the sheet stays as it is.
  2. It takes another strength, of 1 in 2, 5, 10, 20 and so on, with the dose closest to the recipe.
     Each is sized as usual, and cut down if it's too heavy. The lightest wins, and then the
     stronger.
  3. Only the last fraction of a step is premixed, in a cup that's chosen in the same way.
  4. The batch grows, to the next total whose usual sheet fits, or can be made to in these ways.
- With errors, "the lightest" in 2 and 3 is the lightest cup that leaves the whole pot safe, the
  base included. Another amount doesn't leave its closest value to save a load for a lighter cup.
- A rescue whose cup can't fit grows, sooner than end a little smaller. So one of 151 g can grow to
  273 g although 150 g, with a cup that fits, is within tolerance. The smaller one is only given if
  no larger one is found within `--max`.
- A rescue that's finished at the batch without `--cup` gets the same finish with it.
- Rarely, a larger `--cup` gives a larger batch.
- If several cups can't be cut down, those earlier in the recipe get their first choice first. At
  most 1,000 combinations are tried for a total, which only a very narrow base can use up.
- A cup that's cut down still keeps its last tenth (rule 4), and the pot is still safe (rule 2).
- A total that has no usual sheet is passed over, even if another strength would suit its base.
- With errors, a cup that fits only changes if it's no longer safe, or the base no longer allows it,
  once another has changed. If nothing else will do at that total, a heavy cup is cut down and other
  amounts move to a truer balance for it, sooner than the batch grows.
- A refusal says what the cups were limited to.
