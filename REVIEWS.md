# Reviews

## 2027-01-07, at f46ab2f

**No bug was found.**

### What was tried

- 6,000 random jobs, with 33,000 parts, each run with all four choices of the two options. Every
  line and exit code matched a separate model, which tries every edge, places one copy at a time and
  turns parts to 130 digits. The parts included ties, slivers, slopes next to a half degree and
  corners at 10^18. Many strips and bars were within one last digit of fitting.
- About 100 odd jobs and command lines: other line endings and spaces, a byte-order mark, UTF-16,
  names in other scripts, `#` in names, numbers at and past each limit, repeated lines, and several
  mistakes in one job.
- A folder and a link as the job, a report piped back in, closed input and output, and a full disk.
- Size. Two million corners took under 2 s, and 100,000 parts 1 s. Ordering 10,000 parts, with up to
  a million copies of each, took 0.3 s, and 50,000 parts 6 s. Choosing among 1,000 strips for 10,000
  parts took 1.4 s, and among 10,000 strips 13 s.

### For the owner to decide

These follow README.md and NOTES.md, but could hurt a user. The worst is first, and ` / ` stands for
a new line.

1. **Turns from a run without `--order` can overfill an ordered bar.** For `strip s 100 1000 /
   part r 0,0 400,300 370,340 -30,40 / count r 2`, `--whole-degrees` says `37 degrees clockwise`, and
   `--order` puts both copies in one bar, with an offcut of 0. At 37 degrees each is 500.112 long, so
   the two don't fit. README.md warns of this, but neither report does.
2. **`--whole-degrees` may print a turn that the table can't be set to, and still exit with 0.** With
   both options, the job above gets `~36.870 degrees`, and nothing on standard error. So does
   `strip s 24 / part w 0,0 40,0 0,30`, with `--whole-degrees` alone. The ticket rounds every turn.
   This is NOTES.md's open question. An operator who rounds it by hand gets a part that doesn't fit.
3. **A space in a strip's name can become a width.** `strip steel 304 40`, meant as a coil of
   "steel 304" that's 40 wide, is read as bars that are 304 wide and 40 long, with no warning.
4. **A printed angle can be too coarse for a tight fit.** `strip s 50 / part r 0,0 4000,3000
   3970,3040 -30,40` gets `~36.870 degrees`, at which it's 50.009 wide. It fits if it's laid by the
   edge, as README.md says.

The owner has settled these already, and they still behave as described:

- A job that's cut short can pass for a whole one. If `part w 0,0 40,0 0,30` loses its last `0`, a
  smaller part is measured, and the exit code is 0.
- No part is laid crosswise, so `strip s 50 24` is refused for that wedge, which is 24 by 50.
- An order may take more bars than it needs. Two blanks of 4 and four of 3 take three bars of 10,
  where two would do.

## 2027-01-07, second review, at 9c1c15b

**One bug was found.**

### Bug: a no-break space after a bar's name turns its length into its width

The job is these two lines, but with a no-break space (U+00A0) between `flat` and `24`. Text pasted
from a supplier's page can have one, and it looks like any other space.

    strip flat 24 3000
    part plate 0,0 150,0 150,100 0,100

    printf 'strip flat\302\24024 3000\npart plate 0,0 150,0 150,100 0,100\n' | tmp/main --order

**The right answer** is the one that a plain space gets: `no listed strip is wide enough`, and exit
code 1. Refusing line 1, with exit code 2, would also do. The bars are 24 wide and the plate is 100,
README.md says that a name is one word, and rule 1 of NOTES.md says that a part is never given a
strip that it sticks out of. The same space after a part's name is already refused.

**The program** gives the plate that strip, orders a coil, and exits with 0, with nothing on standard
error. The report's lines are:

      strip      flat 24 (3000 wide)

    order flat 24 (3000 wide): 150 of coil

It does the same with U+2003, U+2009, U+202F and the ideographic space, U+3000.

### What was tried

- Unicode's spaces in each position of a bar's line, names that look alike, wrapped lines, jobs
  joined by `cat`, empty jobs, and misspelled or repeated options.
- Every outline of three or four corners on a 6 by 6 grid, 65,439 in all, with a margin and both
  options. Each was also mirrored, and moved to two corners of the whole grid. The width, span, area,
  strip and blank matched a search of every pair of corners, and each part fit at its printed turn.
- Input, output and named pipes that stall for over two minutes, non-blocking pipes, a terminal that
  hangs up, a socket that's reset, seven signals during reading and writing, a limit on file size,
  odd file names, and a report appended to its own job. No broken run exited with 0 or 1.
- Size. Fifteen orders of 10,000 parts, with awkward counts and bars up to 10^18 long, took under
  0.4 s each. A round hull of 1.2 million corners, 100,000 strips for 100 parts, and a width of a
  million digits each took under 2 s.

### For the owner to decide

The first review's items are still open. These are new, and the worst is first.

1. **A bar whose name is left out becomes a very wide coil.** `strip 24 3000` is read as a coil named
   "24" that's 3000 wide, since a name may be a number. The plate above gets it, with exit code 0.
2. **`--whole-degrees` may keep an exact turn where no turn is needed.** `strip s 30 / part b 0,0 50,0
   40,-30` gets `~36.870 degrees`, though as it's drawn it has the same width and the same blank. Its
   mirror image, `0,0 50,0 40,30`, gets `none`. This follows NOTES.md's rule for edges that tie. On
   the small grid, 1,300 of the 41,468 exact turns that were kept tied with one of none, 45 or 90.
3. **Two names can look the same.** `café` with its accent written in Unicode's two ways is two
   parts, as is `plate` with and without a no-break space after it. A count goes to just one of them,
   and the order shows the two alike, as in `café x1, café x3`.
