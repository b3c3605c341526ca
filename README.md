# Rotating Caliper Measurer

This command is for a shop that buys material in strips, and is sent outlines of parts that are drawn
at any angle. For each part, it says which of the shop's strips is the narrowest that will hold it,
and how to turn the part to lay it there. It also gives the part's narrowest width, its longest span
and its smallest enclosing rectangle. Every comparison is exact, so a part that fits with nothing to
spare is accepted.

## Running it

Build the program in this folder, and give it a *job*, which lists the strips and the parts. This job
has two strips, which are 40 and 24 wide, and a triangle that's given by its corners.

    $ stet build
    $ printf 'strip wide 40\nstrip narrow 24\npart wedge 0,0 40,0 0,30\n' | tmp/main
    part wedge
      width      24 (squared: 576), from edge (40,0)-(0,30) to (0,0)
      span       50 (squared: 2500), from (0,30) to (40,0)
      rectangle  24 by 50, area 1200, on edge (40,0)-(0,30), other sides at (0,30) (0,0) (40,0)
      strip      narrow (24 wide), with nothing to spare
      turn       ~36.870 degrees counterclockwise, to lay edge (40,0)-(0,30) along the strip

The wedge is 40 by 30 as it's drawn, but with its long edge along the strip it's only 24 wide, so it
gets the narrow one.

The program reads standard input if it's given no file, or `-`. With `--order`, it also works out how
much stock to buy. With `--whole-degrees`, it rounds the turns for a table that can't be set any
finer. These commands try each on a sample file:

    tmp/main examples/shop.job
    tmp/main --order examples/order.job
    tmp/main --whole-degrees examples/shop.job

## The job

A job is a text file with these kinds of line.

| Line | Meaning |
|-|-|
| `strip NAME WIDTH` | A strip that's sold as an endless coil. Its width is above 0, and may be a decimal, such as 12.7. |
| `strip NAME WIDTH LENGTH` | A strip that's sold in bars of that length, which is above 0. |
| `part NAME X,Y X,Y X,Y ...` | An outline's corners, in any order and not all on one line. They're whole numbers from -10^18 to 10^18. |
| `count PART N` | N copies of a listed part, in digits, from 1 to 1000000. Otherwise there's one. |
| `margin M` | Kept clear along both sides and at both ends of all stock. Otherwise 0. |
| `gap G` | Left between neighboring copies. Otherwise 0. |

LENGTH, M and G have at most three decimal places. A job has at most one margin, one gap, and one
count for each part.

Lines come in any order, and all use one unit. A word that begins with `#` starts a comment. A name
is one word, and no two strips, or two parts, may share one. A part's name can't have a comma, so
that a corner is never taken for the name.

A coil's name can't be a plain number, such as 24 or 24.5, since `strip 24 3000` may be a bar whose
name was left out. Bars and parts may be named by numbers.

Outside a comment, white space beyond ASCII is a mistake. A no-break space that's pasted from a web
page looks like any other, so the message gives the first one's code, such as `U+00A0`.

**Some slips aren't caught,** because they leave a job that's still valid:

- If a bar's name is left out and its width has a unit, `strip 24mm 3000` is a coil that's 3000 wide.
- If a coil's name has a space in it, `strip steel 304 40` is bars that are 304 wide.
- White space is what Unicode calls white space, so a name may hold a character that only looks
  blank, such as U+2800. With one after `flat`, `strip flat 24 3000` is a coil that's 3000 wide.
- A job that's cut short can pass for a whole one. If `part w 0,0 40,0 0,30` loses its last `0`, a
  smaller part is measured, and the exit code is 0.

## Choosing a strip

A part is laid at its least width. If several edges give that width, it's laid by the one that makes
it shortest along the strip, compared exactly. That length, rounded up to a thousandth, is its
*blank*.

A strip holds the part if the width plus two margins is at most WIDTH and, for bars, the blank plus
two margins is at most LENGTH. The narrowest such strip wins, and then the first listed.

**No other angle is tried for a short bar.** A part that's 24 by 50 gets `no listed strip is both
wide and long enough` from a bar that's 50 wide and 24 long, though it would fit crosswise.

## The report

- A number that begins with `~` is rounded to three places. The fraction beside it is exact.
- An edge is one of the convex hull's, so it may bridge a dent in the outline.
- One side of the rectangle lies on its edge, and the other three touch the corners that follow. Of
  several rectangles with the least area, it's the one with the shortest side.
- The strip runs along the x axis, and y points up. Lay the part by the edge that `turn` names,
  if it names one, since an angle with a `~` may not do for a tight fit.

| Exit code | Meaning |
|-|-|
| 0 | Every part has a strip. |
| 1 | Some part fits no strip. All the parts are still reported. |
| 2 | The job can't be read or has a mistake, or the command line is wrong. No part is reported. |
| 3 | The report couldn't be written in full. |
| 141 | The report's reader stopped early, as `head` does. |

## The order

`--order` ends each part's block with its blank and count, and adds a block for each strip that's
used. Parts with no strip come last.

    order narrow (27 wide): 3 bars of 200
      2 bars: wedge x3, tab x1; offcut 11
      1 bar: wedge x1, tab x1; offcut 115

    order thin (8 wide): 49.616 of coil
      hook x4

    not ordered: plate x2, rail x1

Copies lie in one row, without nesting. A row takes its blanks, a gap between each two, and two
margins, and the offcut is the rest of the bar. The longest blanks go first, and ties go in the order
of their `part` lines. Each copy goes in the earliest bar with room, which doesn't always take the
fewest bars.

## Whole degrees

`--whole-degrees`, with or without `--order`, rounds each turn to the nearest whole degree, in the
same direction, and names no edge. It changes no other line, and no exit code.

      turn       37 degrees counterclockwise

One degree is `1 degree`, a turn that rounds to 0 is `none`, and one that rounds to 90 keeps its
direction. A part that has no strip is rounded too.

Before it rounds, it looks at the `width` line's edge, and at those that tie with it exactly for both
width and length. If any of them needs a turn of exactly none, 45 or 90, the part gets that turn,
with any strip or none, and with no warning.

**A part that wouldn't fit at its rounded turn keeps its exact `turn` line.** The wedge above is 24
wide, but about 24.07 once it's turned by 37 degrees, so it's rounded on a strip of 25 and not on one
of 24. The turned part has to fit between its strip's side margins, and between a bar's end margins.
The kept line ends in `; don't round it`. After the report, standard error says `no rounded turn for
1 part`, before any message about parts with no strip.

With `--order` it also has to fit its blank, which a tilted rectangle seldom does. So if you cut to
an order, take the turns from a run that has both options. Without `--order`, a rounded turn that
adding it would withhold says so, on bars and coils alike:

      turn       37 degrees clockwise; longer than its blank, so not for an order

## What's proved, and what's only tested

A rule that's proved holds of the exact answers, for every job. Reading the job and printing the
answers are mostly only tested. "Any angle" means any direction from one whole-number point to
another, however far apart they are. `stet prove` checks the proofs, and `stet test --scripts` runs
the tests.

### Reading a job

These rules are proved:

- A word is read as a corner, or as a decimal, only if it is one, and then with its exact value.
- Once a part's line has been split into words, no corner is lost or made up: every word with a
  comma becomes a corner, or else the line is refused.
- A job is refused for a part with no area if, and only if, some part's corners all lie on one line.

The rest of reading is only tested: splitting lines and words, names, comments, counts, the limit of
three places, refusing a width or length of 0, putting each entry in the job, and counting lines. So
it's only tested that every mistake is found, and reported with its own line. That includes a coil
that's named by a number, and each of Unicode's spaces at each place in a line.

### The measures

These rules are proved:

- The width is the least at any angle, the span is the greatest distance between two corners, and no
  enclosing rectangle at any angle has less area, or the same area and a shorter side. The corners
  found are the part's own, and give those measures.
- At no angle that gives the least width is the part shorter than as it's laid.
- Shifting a part, or mirroring it in an axis or a diagonal, changes none of its width, its span, its
  rectangle's area and sides, its blank, its strip, the order, or whether it has an area.

Which corners are named when several give the same measure is only tested, on a few examples.

### The strip and the blank

These rules are proved:

- When a part is laid with the edge that gives its width along one side margin, no corner enters
  either side margin or sticks out of the blank. A chosen bar has room for the blank and two margins.
- If, inside its margins, a listed strip is wide enough at any angle and long enough for the blank,
  the part gets a listed strip that's no wider. Of such strips with one width, it gets the first.

A blank is the part's length, rounded up to the next thousandth if it isn't one already. That's
checked on every call, and the check would stop the program before it gave a wrong answer.

Which reason is given for a part that has no strip is only tested.

### Turns

These rules are proved:

- The turn that's worked out for an edge, as a slope and a direction, makes that edge level.
- If `--whole-degrees` lays a part by a tied edge, no corner enters either side margin or sticks out
  of the blank.
- At a rounded turn, a part that has a strip fits between the side margins and between a bar's end
  margins. With or without `--order`, it fits its blank too, unless the turn is marked for the
  warning, which it never is with `--order`. This proof relies on a table of sines that's only
  tested. It leaves out turns that were already none, 45 or 90, since those lay the part by an edge.

The rest of `--whole-degrees` is only tested. Generated parts are turned by the printed angle, and
measured against their stock. The tests check that:

- The degree is the nearest, even for the slopes that come closest to each half.
- A part which fits is rounded, the turn which was checked is the one that's printed, and no other
  line changes.
- Turns of none, 45 and 90 stay as they are, and no other turn skips the check for fit.
- A tied edge which needs none, 45 or 90 is found, and is the first such. That's tried on 2,000 or so
  small triangles too.
- `don't round it` and the warning on blanks are printed just where they're due, and the count of
  parts with no rounded turn is right.

### The order

These rules are proved:

- Every copy of a part that has a strip is ordered exactly once, on that strip. Every copy of any
  other part is listed as not ordered.
- Each bar's blanks, gaps, margins and offcut add up to its listed length. A coil is exactly as long
  as its blanks, gaps and margins.

No bar is overfilled. That's checked on every call, and the check would stop the program before it
gave a wrong answer.

Which bar each copy goes in is only tested, and so are how many bars are ordered, which bars share a
line, and the order's text. Generated jobs are compared with a model that places one copy at a time.

### The report and the exit code

These rules are proved:

- A report is begun if, and only if, the whole job was read and measured with no mistake found.
- The exit code is 2 if the job couldn't be read or a mistake was found, and 3 if writing the report
  failed. Otherwise it's 1 if any part has no strip, and 0 if all have one. A crash or a closed pipe
  ends the program before it can choose a code.

The report's text is only tested: that each part gets its own block, which corners and figures go
where, their rounding, "nothing to spare", and the turn in degrees. src/audit.tests reads all of that
back from the printed report, turns the drawn part by the printed angle, and compares it with a
search of every pair of corners. It's run on parts from 3 units across to the whole grid. The exit
codes for a wrong command line and a closed pipe are only tested too.

### Crashes and speed

It's proved that finding a part's width, span and rectangle always ends, and can't overflow or crash,
given enough memory and stack. The rest of the program isn't proved never to crash. There, an index
or a sum that the compiler couldn't prove safe is checked at run time.

Speed is only tested. An outline of n corners takes time in proportion to n log n. The tests run
200,000 corners, and by hand two million took about a second, or two with `--whole-degrees`. Each
part is compared with each strip. Ordering 10,000 parts takes under a second, whatever their counts.
That time grows with the square of the number of parts on one kind of bar, and 50,000 took about 10
seconds.

## The code

src/main.stet calls these modules of src/ in turn:

| Module | What it does |
|-|-|
| reading.stet | It reads the job, with the help of lines.stet and names.stet. |
| plan.stet | It measures each part by measures.stet, and picks its strip by stock.stet. |
| whole_degrees.stet | It chooses each part's turn for `--whole-degrees`. |
| order.stet | It works out what to buy for `--order`, and lays out the copies by rows.stet. |
| report.stet | It writes the answers. |

The main claims are in plan.stet, whole_degrees.stet, order.stet and proofs/symmetry.stet, in the
terms of plane.stet and rows.stet. The tests that run the whole command are in main.tests and
end_to_end/. NOTES.md has the rules that must always hold, and the finer ones that aren't given here.
