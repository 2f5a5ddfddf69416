# inkweigh

Scales an ink recipe to what a studio's balances can weigh. An ingredient that's too small goes
through a premix, diluted with clear base. After an overpour, it works out what to add.

Build it with `stet build -o tmp/inkweigh`.

## Planning a batch

List the balances, as in examples/balances.txt. A capacity is what's left after the cup or slip.

    bench: step 1 g capacity 3000 g
    fine: step 0.1 g capacity 300 g

Write the recipe in any parts, as in examples/green.txt. A tolerance is relative, so 2% on 50 parts
in 100 allows 49 to 51. The word `base` marks the ingredient that premixes are diluted with.

    # Poster green
    clear base: 55 within 2% base
    żółć: 38 within 1%
    błękit: 6.985 within 1%
    czerń: 0.015 within 2%

Then ask for a batch, in grams:

    $ tmp/inkweigh plan examples/green.txt --balances examples/balances.txt --batch 250
    Weigh each line on its own, on a tared balance.

    Make premix 1 in a clean cup, and stir it well:
      clear base  9.9 g  on fine
      czerń       0.1 g  on fine

    Add to the pot:
      clear base  133.7 g  on fine
      żółć           95 g  on fine
      błękit       17.5 g  on fine
      premix 1      3.8 g  on fine

    That makes 250 g:
      ingredient  in the pot   error  allowed
      clear base   137.462 g  -0.03%       2%
      żółć              95 g   0.00%       1%
      błękit          17.5 g  +0.21%       1%
      czerń          0.038 g  +1.33%       2%

A batch is never short. It may be up to 5% over, or up to `--max GRAMS`. If that isn't enough, the
message gives the least `--max` that it would accept, if there is one.

## Rescuing a batch

Write down what was really weighed, as in examples/readings.txt, where the blue went over. Each line
is one tared weighing, and repeated names add up. Premix that has gone into the pot is a line such
as `premix 1: 3.8 g` under `[pot]`. After the last cup that has ink in it there must be a `[pot]`,
even with nothing under it yet, or the readings are refused. With no cup, they need no heading.

    [premix 1]
    clear base: 9.9 g
    czerń: 0.1 g

    [pot]
    clear base: 133.7 g
    żółć: 95 g
    błękit: 21.3 g

    $ tmp/inkweigh rescue examples/green.txt examples/readings.txt --balances examples/balances.txt --batch 250
    The pot now has 250 g:
      ingredient  in the pot     error  allowed
      clear base     133.7 g    -2.76%       2%
      żółć              95 g     0.00%       1%
      błękit          21.3 g   +21.98%       1%
      czerń              0 g  -100.00%       2%

    Still in the cups, and not counted as in the pot:
      premix 1  10 g

    Weigh each line on its own, on a tared balance.

    Add to the pot:
      clear base  29.5 g  on fine
      żółć        20.9 g  on fine
      premix 1     4.6 g  on fine

    That makes 305 g:
      ingredient  in the pot   error  allowed
      clear base   167.754 g   0.00%       2%
      żółć           115.9 g   0.00%       1%
      błękit          21.3 g  -0.02%       1%
      czerń          0.046 g  +0.55%       2%

Check the top of the sheet against what's in front of you, since the refusal can't catch every slip.
Any heading but `[pot]` names a cup. So if you mistype or forget one, and there's a `[pot]` further
down, the readings are accepted, and ink that's in the pot is listed with the cups. And if you
forget a cup's heading, its ink can count as in the pot, or in the cup above.

A rescue grows the batch until the overpour is back at its share, or as close to that as can be
weighed. If that would pass `--max`, it gives the smallest batch that it finds within tolerance. If
you slip again, add the new readings and run it again.

A rescue also finishes a pot that you stopped partway through. Give it the plan's options. If the
plan came out larger than your batch, give that plan's total as `--batch`, or what you poured may
count as an overpour. Before a rescue makes a new cup or refuses, it looks for a way to end at
exactly the batch with the cups that you have. If you made the plan's cups and didn't slip, it needs
no new one.

Ink clings to a cup, so no sheet asks for the last tenth of what a cup was made with. A rescue takes
a smaller dose if that's within tolerance, and otherwise makes a new premix. If you did get more
out, up to the whole cup, write that down. "Still in the cups" shows all that's there.

Weights are in grams, from 0.000001 to 1000000, with a decimal point or comma. The exit code is 1
if no plan was found, 2 for a mistake in the input, and 3 if the sheet couldn't be written.

## Counting each balance's error

The sheets above take every weighing as exact. No real one is: in practice a balance's error is at
least half its step, since it rounds what it shows. So end each balance's line with its error, as in
examples/real-balances.txt. It must be below the capacity, and is 0 if it's left out.

    bench: step 1 g capacity 3000 g error 1 g
    fine: step 0.1 g capacity 300 g error 0.05 g

Each load may then truly weigh up to that much more or less than shown, and `2 x 300 g` is two
loads. A pot is *safe* if every ingredient is within tolerance however the errors fall, and every
sheet ends with a safe pot. `lowest` and `highest` are the least and the greatest error that an
ingredient could truly have. The batch, the maximum and what's left in a cup go by shown weights.

    $ tmp/inkweigh plan examples/green.txt --balances examples/real-balances.txt --batch 250
    Weigh each line on its own, on a tared balance.

    Make premix 1 in a clean cup, and stir it well:
      clear base  2 x 300 g  on fine
      clear base      196 g  on fine
      czerń             4 g  on fine

    Add to the pot:
      clear base   130 g  on fine
      żółć          95 g  on fine
      błękit      17.5 g  on fine
      premix 1     7.5 g  on fine

    That makes 250 g:
      ingredient  in the pot   error  lowest  highest  allowed
      clear base  137.4625 g  -0.03%  -0.10%   +0.05%       2%
      żółć              95 g   0.00%  -0.09%   +0.09%       1%
      błękit          17.5 g  +0.21%  -0.11%   +0.54%       1%
      czerń         0.0375 g   0.00%  -1.96%   +1.98%       2%

If the plan for exact balances is safe, you get its weighings. Otherwise an amount moves to a truer
balance, even in more loads. If that isn't enough, an ingredient is premixed, in the lightest cup
that keeps it safe, and only then does the batch grow. A rescue chooses in the same order, but it
may end a little above the batch where exact balances would finish at the batch, and safely.

A reading may repeat a load and name its balance, as a sheet does. Once any balance has an error,
every reading must name one, as in examples/real-readings.txt. Write each load as you weighed it,
since each has its own error. A rescue only draws on an earlier cup if the result is safe. Here
the first cup's strength is too uncertain.

    [premix 1]
    clear base: 2 x 300 g on fine
    clear base: 196 g on fine
    czerń: 4 g on fine

    [pot]
    clear base: 130 g on fine
    żółć: 95 g on fine
    błękit: 21 g on fine

    $ tmp/inkweigh rescue examples/green.txt examples/real-readings.txt --balances examples/real-balances.txt --batch 250
    The pot now has 246 g:
      ingredient  in the pot     error    lowest   highest  allowed
      clear base       130 g    -3.92%    -3.97%    -3.86%       2%
      żółć              95 g    +1.63%    +1.55%    +1.70%       1%
      błękit            21 g   +22.21%   +21.90%   +22.53%       1%
      czerń              0 g  -100.00%  -100.00%  -100.00%       2%

    Still in the cups, and not counted as in the pot:
      premix 1  800 g

    Weigh each line on its own, on a tared balance.

    Make premix 2 in a clean cup, and stir it well:
      clear base  2 x 300 g  on fine
      clear base    241.5 g  on fine
      czerń           8.5 g  on fine

    Add to the pot:
      clear base  30.9 g  on fine
      żółć        19.3 g  on fine
      premix 2     4.5 g  on fine

    That makes 300.7 g:
      ingredient  in the pot   error  lowest  highest  allowed
      clear base   165.355 g  -0.02%  -0.11%   +0.07%       2%
      żółć           114.3 g  +0.03%  -0.09%   +0.15%       1%
      błękit            21 g  -0.02%  -0.32%   +0.29%       1%
      czerń          0.045 g  -0.23%  -2.00%   +1.55%       2%

## Keeping a premix to the size of your cups

`plan` and `rescue` take `--cup GRAMS`, the most that each new premix may weigh, by shown weights.
A cup in the readings may be any size.

There's no default, so **pass `--cup` whenever your balances have errors.** A cup is only just safe
for its own dose. On the plan with errors above, 0.1 g too much premix can otherwise ask for a new
cup of 501,500 g.

The first plan above makes 10 g of premix, and with a limit:

    $ tmp/inkweigh plan examples/green.txt --balances examples/balances.txt --batch 250 --cup 5
    Weigh each line on its own, on a tared balance.

    Make premix 1 in a clean cup, and stir it well:
      clear base  4.9 g  on fine
      czerń       0.1 g  on fine

    Add to the pot:
      clear base  135.6 g  on fine
      żółć           95 g  on fine
      błękit       17.5 g  on fine
      premix 1      1.9 g  on fine

    That makes 250 g:
      ingredient  in the pot   error  allowed
      clear base   137.462 g  -0.03%       2%
      żółć              95 g   0.00%       1%
      błękit          17.5 g  +0.21%       1%
      czerń          0.038 g  +1.33%       2%

If all the new cups fit anyway, the sheet is the same as without `--cup`. A cup that's too heavy
takes the first of these that will do:

1. It's cut down, at the same strength and dose, and the rest of the sheet stays as it is.
2. It takes another strength, as above. The lightest cup wins, of those that leave the whole pot
   safe, the base included.
3. Only the last fraction of a step is premixed.
4. The batch grows, up to the maximum.

A cup still keeps its last tenth, and with errors the pot is still safe. A refusal says what the
cups were limited to, and the `--max` that it advises works with the same `--cup`.

## Lines and comments

In all three files, a line ends with a line feed, a carriage return, or a carriage return and then a
line feed. No other character ends one. Blank lines are left out. If a line begins with `#`, what
comes next decides what it is:

| After the `#` | Example | The line is |
|-|-|-|
| white space or another `#` | `# 185 red: 4 within 1%` | a comment |
| a digit | `#185 red: 4 within 1%` | an entry, whose name is `#185 red` |
| anything else, and the line has no colon | `#draft` | a comment |
| anything else, and the line has a colon | `#C41 blue: 3 within 1%` | a mistake in the input |

The last could be an ink or a comment. Put a space after the `#` for a comment, or drop the `#` from
the name. A cup's name can only begin with `#` if a digit comes next, as in `[#1]`.

In the readings, a line with a colon is never a heading. It's a reading, or a mistake in the input.
So `[C41] blue: 21.3 g on fine [2]` is counted, `[błękit: 21.3 g]` is refused, and a cup's name
can't have a colon.

## How sure it is

Here a *plan* is the list of weighings behind a sheet, for a fresh batch or for a rescue. The proofs
start from the files and options as they were read, and end at the plan. They count only the errors
that you list, so a balance with no `error` is taken as exact.

**Proved:**
- Every weighing in a plan is on one of the studio's balances, is a whole number of its steps, and
  is within its capacity.
- No plan takes ink out of the pot.
- The count of what's in the pot is right, with the color and the base that premixes bring. It takes
  in every load of the plan, and that load's error. By shown weights, the total is exact, and each
  ingredient is right to a picogram for each premix (src/exact.stet).
- However the errors fall, an ingredient is never truly below its `lowest` or above its `highest`,
  before those are rounded for the sheet (src/truth.stet).
- A sheet is only written for a plan that passed the check below. A run that succeeds has printed
  all of that sheet, and nothing else.

**Checked on every run,** before anything is printed:
- Each ingredient ends within tolerance, however the errors fall.
- The total is between the batch and the maximum.
- No dose takes more than its cup holds, or any of the cup's last tenth.
- No new cup is heavier than `--cup`.

It's proved that a plan which passes the check meets these rules. It isn't proved that the search's
plan always passes. One that didn't would stop the tool with exit code 101, and no sheet.

**Only tested:**
- Reading the files and the options, and adding up the readings and their errors. Which lines are
  left out is tried on some 16,000 short lines, and on readings with brackets and other marks around
  them. The line ends and the `[pot]` after a cup are tried on drawn files.
- That `lowest` and `highest` are no looser than they have to be. On small pots they're compared
  with every way of making each load light or heavy.
- The sheet's wording and figures, including the weights that it prints. A model printer follows the
  sheets in exact fractions. It checks each line and table, that a rescue shows all the ink so far,
  and that no premix is made while a cup could give the dose and keep its tenth (with errors, one
  that was weighed in the same loads). Its drawn jobs have any amount of base or none, steps that
  don't divide each other, a `--max`, a `--cup`, overpours of up to ten batches, and errors of up to
  seven steps.
- That a plan is found, and that the tool doesn't crash. On small jobs the search is compared with
  trying every possibility in whole steps, and with errors, every cup. It isn't exhaustive in
  general (see NOTES.md), so there may be a plan even after a refusal.
- That a pot is finished with no new cup. Plans are stopped after every choice of their first six
  lines, and drawn jobs after some of their loads. Small rescues are compared with every way of
  filling the pot from its cups.
- A refusal's advice. On the drawn jobs, the advised `--max` gives a right sheet of just that size,
  with the same `--cup`, and a microgram less is refused.
- Which of the right plans is chosen, as the "Other rules" in NOTES.md describe, and that a sheet
  that was safe already keeps its weighings.
- That a sheet whose cups fit is the same with `--cup`, on drawn jobs. Which way a heavy cup is made
  to fit is compared with a slow model for one trace on an exact balance. With errors, one cup is
  compared with every other strength on drawn jobs, and the totals that a batch grew past are each
  planned on their own. Several cups are tested on examples.
