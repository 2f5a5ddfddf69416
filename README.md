# inkweigh

inkweigh is a command for a printer who mixes ink by weight. It scales a recipe to what the studio's
balances can weigh, and prints a sheet of weighings to follow. An ingredient that's too small to
weigh goes through a *premix*: a cup of it is diluted with clear base, and a *dose* from that cup
goes into the pot. If you pour too much, it works out what to add to restore the color.

Build it with `stet build -o tmp/inkweigh`. The examples below run from this folder.

## Planning a batch

Write the recipe in any parts, as in examples/green.txt. A tolerance is relative, so 2% on 50 parts
in 100 allows 49 to 51. The word `base` marks the ingredient that premixes are diluted with.

    # Poster green
    clear base: 55 within 2% base
    żółć: 38 within 1%
    błękit: 6.985 within 1%
    czerń: 0.015 within 2%

List the balances, as in examples/real-balances.txt. A capacity is what's left after the cup or
slip. The error is how far one load may be off, and must be below the capacity. In practice it's at
least half a step, since a balance rounds what it shows.

    bench: step 1 g capacity 3000 g error 1 g
    fine: step 0.1 g capacity 300 g error 0.05 g

Then run `plan`. It and `rescue` take the same options, and need the first two:

- `--balances FILE` names the list of balances.
- `--batch GRAMS` is the least ink to end with.
- `--max GRAMS` is the most. Without it, a plan may be 5% over, and a rescue may be any size.
- `--cup GRAMS` is the most that each new premix may weigh. It has no default.

**Pass `--cup` whenever your balances have errors.** A premix has to be large for its errors not to
matter. Without `--cup`, pouring 0.1 g too much premix from the next sheet leads to a rescue that
asks for a new cup of 501,500 g.

    $ tmp/inkweigh plan examples/green.txt --balances examples/real-balances.txt --batch 250 --cup 1000
    Weigh each line on its own, on a tared balance.

    Make premix 1 in a clean cup, and stir it well:
      clear base  2 x 300 g  on fine
      clear base      196 g  on fine
      czerń             4 g  on fine

    Add to the pot:
      clear base   130 g  on fine
      żółć          95 g  on fine
      błękit      17.5 g  on fine
      premix 1     7.5 g  on fine

    That makes 250 g:
      ingredient  in the pot   error  lowest  highest  allowed
      clear base  137.4625 g  -0.03%  -0.10%   +0.05%       2%
      żółć              95 g   0.00%  -0.09%   +0.09%       1%
      błękit          17.5 g  +0.21%  -0.11%   +0.54%       1%
      czerń         0.0375 g   0.00%  -1.96%   +1.98%       2%

Each load may truly weigh up to its balance's error more or less than shown, and `2 x 300 g` is two
loads. `lowest` and `highest` are the least and the greatest error that an ingredient could then
truly have. A pot is *safe* if both are within tolerance for every ingredient, even exactly on the
limit. Every sheet ends with a safe pot. The batch, the maximum and the cups go by shown weights.

A balance with no `error` is taken as exact, as both are in examples/balances.txt. If they all are,
the sheet has no `lowest` or `highest`, and the premix can be far smaller:

    $ tmp/inkweigh plan examples/green.txt --balances examples/balances.txt --batch 250
    Weigh each line on its own, on a tared balance.

    Make premix 1 in a clean cup, and stir it well:
      clear base  9.9 g  on fine
      czerń       0.1 g  on fine

    Add to the pot:
      clear base  133.7 g  on fine
      żółć           95 g  on fine
      błękit       17.5 g  on fine
      premix 1      3.8 g  on fine

    That makes 250 g:
      ingredient  in the pot   error  allowed
      clear base   137.462 g  -0.03%       2%
      żółć              95 g   0.00%       1%
      błękit          17.5 g  +0.21%       1%
      czerń          0.038 g  +1.33%       2%

If it finds no plan within the maximum, it refuses, and gives the least `--max` that it would accept
with the same `--cup`, if there is one. The exit code is 1 for that refusal, 2 for a mistake in the
input, and 3 if the sheet couldn't be written.

## Rescuing a batch

Write down what you really weighed, as in examples/real-readings.txt, where the blue went over.

    [premix 1]
    clear base: 2 x 300 g on fine
    clear base: 196 g on fine
    czerń: 4 g on fine

    [pot]
    clear base: 130 g on fine
    żółć: 95 g on fine
    błękit: 21 g on fine

The readings have these rules:

- Each line is one tared weighing, and repeated names add up. Write each load as you weighed it,
  since each has its own error. A line may repeat a load, as in `2 x 300 g`.
- Once any balance has an error, every reading must name its balance. Otherwise that's optional, as
  in examples/readings.txt.
- `[pot]` heads what went into the pot, and any other heading names a cup, which may be any size.
  Readings with no cup need no heading.
- After the last cup that has ink in it there must be a `[pot]`, even with nothing under it yet.
- A dose that has gone into the pot is a line such as `premix 1: 7.5 g on fine` under `[pot]`.
- A line with a colon is never a heading. So `[C41] blue: 21.3 g on fine [2]` is counted,
  `[błękit: 21.3 g]` is refused, and a cup's name can't have a colon.
- A cup's name can only begin with `#` if a digit comes next, as in `[#1]`.

Then run `rescue`, with the plan's options. It draws on a cup that you have if the result is safe.
Here the first cup's strength is too uncertain, so it makes another.

    $ tmp/inkweigh rescue examples/green.txt examples/real-readings.txt --balances examples/real-balances.txt --batch 250 --cup 1000
    The pot now has 246 g:
      ingredient  in the pot     error    lowest   highest  allowed
      clear base       130 g    -3.92%    -3.97%    -3.86%       2%
      żółć              95 g    +1.63%    +1.55%    +1.70%       1%
      błękit            21 g   +22.21%   +21.90%   +22.53%       1%
      czerń              0 g  -100.00%  -100.00%  -100.00%       2%

    Still in the cups, and not counted as in the pot:
      premix 1  800 g

    Weigh each line on its own, on a tared balance.

    Make premix 2 in a clean cup, and stir it well:
      clear base  2 x 300 g  on fine
      clear base    241.5 g  on fine
      czerń           8.5 g  on fine

    Add to the pot:
      clear base  30.9 g  on fine
      żółć        19.3 g  on fine
      premix 2     4.5 g  on fine

    That makes 300.7 g:
      ingredient  in the pot   error  lowest  highest  allowed
      clear base   165.355 g  -0.02%  -0.11%   +0.07%       2%
      żółć           114.3 g  +0.03%  -0.09%   +0.15%       1%
      błękit            21 g  -0.02%  -0.32%   +0.29%       1%
      czerń          0.045 g  -0.23%  -2.00%   +1.55%       2%

**Check the top of the sheet against what's in front of you.** If you mistype or forget a `[pot]`,
and there's another further down, ink that's in the pot is listed with the cups. If you forget a
cup's heading, its ink can count as in the pot, or in the cup above.

A rescue grows the batch until the overpour is back at its share, or as close to that as can be
weighed. If that would pass `--max`, it gives the smallest batch that it finds within tolerance. If
you slip again, add the new readings and run it again.

A rescue also finishes a pot that you stopped partway through. If the plan came out larger than your
batch, give that plan's total as `--batch`, or what you poured may count as an overpour. Before a
rescue makes a new cup or refuses, it looks for a way to end at exactly the batch with the cups that
you have. If you made the plan's cups and didn't slip, it needs no new one.

Ink clings to a cup, so no sheet asks for the *last tenth* of what a cup was made with, though it
may leave exactly a tenth. A rescue takes a smaller dose if that's within tolerance, and otherwise
makes a new premix. If you did get more out, up to the whole cup, write that down. "Still in the
cups" shows all that's there.

## How the weighings are chosen

A plan keeps the weighings that exact balances would get, if those are safe. Otherwise an amount
moves to a truer balance, even in more loads. If that isn't enough, an ingredient is premixed, in
the lightest cup that keeps it safe, and only then does the batch grow. A rescue chooses in the same
order, but it may end above the batch where exact balances would finish at the batch, and safely.

That gives the *usual* sheet. With `--cup` you get the same one, if none of its new cups is over the
limit. A cup that's too heavy takes the first of these that will do:

1. It keeps its strength and its dose, and is cut down to the heaviest size that fits, in whole
   steps. The rest of the sheet stays as it is.
2. It takes another strength, of 1 in 2, 5, 10, 20 and so on, with the dose closest to the recipe.
   Each is sized as usual, and cut down if it's too heavy. Of the cups that leave the whole pot
   safe, the base included, the lightest wins, and then the stronger.
3. Only the last fraction of a step is premixed, in a cup that's chosen in the same way.
4. The batch grows, up to the maximum, to the next total whose usual sheet fits or can be made to.

NOTES.md has the finer rules, and the limits of the search.

## Writing the files

Weights are in grams, from 0.000001 to 1000000, with a decimal point or comma. A line ends with a
line feed, a carriage return, or a carriage return and then a line feed. No other character ends
one. Blank lines are left out. If a line begins with `#`, what comes next decides what it is:

| After the `#` | Example | The line is |
|-|-|-|
| white space or another `#` | `# 185 red: 4 within 1%` | a comment |
| a digit | `#185 red: 4 within 1%` | an entry, whose name is `#185 red` |
| anything else, and the line has no colon | `#draft` | a comment |
| anything else, and the line has a colon | `#C41 blue: 3 within 1%` | a mistake in the input |

The last could be an ink or a comment. Put a space after the `#` for a comment, or drop the `#` from
the name.

## How sure it is

Here a *plan* is the list of weighings behind a sheet, for a fresh batch or for a rescue. The proofs
start from the files and options as they were read, and end at the plan. They count only the errors
that you list, so a balance with no `error` is taken as exact.

**These are proved:**
- Every weighing in a plan is on one of the studio's balances, is a whole number of its steps, and
  is within its capacity.
- No plan takes ink out of the pot.
- The count of what's in the pot is right, with the color and the base that premixes bring. It takes
  in every load of the plan, and that load's error. By shown weights, the total is exact, and each
  ingredient is right to a picogram for each premix (src/exact.stet).
- However the errors fall, an ingredient is never truly below its `lowest` or above its `highest`,
  before those are rounded for the sheet (src/truth.stet).
- A sheet is only written for a plan that passed the check below. A run that succeeds has printed
  all of that sheet, and nothing else.

**These are checked on every run,** before anything is printed:
- Each ingredient ends within tolerance, however the errors fall.
- The total is between the batch and the maximum.
- No dose takes more than its cup holds, or any of the cup's last tenth.
- No new cup is heavier than `--cup`.

It's proved that a plan which passes the check meets these rules. It isn't proved that the search's
plan always passes. One that didn't would stop the tool with exit code 101, and no sheet.

**These are only tested:**
- The files and the options are read rightly, and the readings and their errors add up. Which lines
  are left out is tried on some 16,000 short lines, and on readings with brackets and other marks
  around them. The line ends and the `[pot]` after a cup are tried on random files.
- `lowest` and `highest` are no looser than they have to be. On small pots they're compared with
  every way of making each load light or heavy.
- The sheet's wording and figures are right, including the weights that it prints. A model printer
  follows the sheets in exact fractions. It checks each line and table, that a rescue shows all the
  ink so far, and that no premix is made while a cup could give the dose and keep its tenth (with
  errors, one that was weighed in the same loads). Its random jobs have any amount of base or none,
  steps that don't divide each other, a `--max`, a `--cup`, overpours of up to ten batches, and
  errors of up to seven steps.
- A plan is found, and the tool doesn't crash. On small jobs the search is compared with trying
  every possibility in whole steps, and with errors, every cup. It isn't exhaustive in general (see
  NOTES.md), so there may be a plan even after a refusal.
- A pot that was begun is finished with no new cup. Plans are stopped after every choice of their
  first six lines, and random jobs after some of their loads. Small rescues are compared with every
  way of filling the pot from its cups.
- A refusal's advice works. On the random jobs, the advised `--max` gives a right sheet of just that
  size, with the same `--cup`, and a microgram less is refused.
- Of the right plans, the one that this file and NOTES.md describe is chosen. A fresh batch keeps
  the weighings for exact balances when those are safe.
- A sheet whose cups fit is the same with `--cup`, on random jobs. Which way a heavy cup is made to
  fit is compared with a slow model for one trace on an exact balance. With errors, one cup is
  compared with every other strength on random jobs, and the totals that a batch grew past are each
  planned on their own. Several cups are tested on examples.

## Finding your way in the code

Start at src/planner.stet, which runs the searches in their order and checks the plan that they
propose. Each search works from a `Problem`, which is the job and what its pot holds.

- src/totals.stet looks for a total, and src/attempts.stet plans for one total.
- src/premixing.stet chooses the amounts for exact balances, and src/safe_mix.stet does so with
  errors. src/loading.stet turns them into loads.
- src/finishing.stet finishes a pot at the batch, and src/downsizing.stet makes heavy cups fit.
- The tests in src/command/ run the whole command, and those in src/searches/ run the planner.

src/exact.stet, src/truth.stet, the model printer in src/printer.tests and the tests' slow models
must stay independent of the code that they check. Before a change lands, run
`stet prove --thorough` and `stet test --thorough --scripts`.
