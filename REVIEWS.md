# Reviews

## 2027-01-07, at f46ab2f

**No bug was found.**

### What was tried

- 6,000 random jobs, with 33,000 parts, each run with all four choices of the two options. Every
  line and exit code matched a separate model, which tries every edge, places one copy at a time and
  turns parts to 130 digits. The parts included ties, slivers, slopes next to a half degree and
  corners at 10^18. Many strips and bars were within one last digit of fitting.
- About 100 odd jobs and command lines: other line endings and spaces, a byte-order mark, UTF-16,
  names in other scripts, `#` in names, numbers at and past each limit, repeated lines, and several
  mistakes in one job.
- A folder and a link as the job, a report piped back in, closed input and output, and a full disk.
- Size. Two million corners took under 2 s, and 100,000 parts 1 s. Ordering 10,000 parts, with up to
  a million copies of each, took 0.3 s, and 50,000 parts 6 s. Choosing among 1,000 strips for 10,000
  parts took 1.4 s, and among 10,000 strips 13 s.

### For the owner to decide

These follow README.md and NOTES.md, but could hurt a user. The worst is first, and ` / ` stands for
a new line.

1. **Turns from a run without `--order` can overfill an ordered bar.** For `strip s 100 1000 /
   part r 0,0 400,300 370,340 -30,40 / count r 2`, `--whole-degrees` says `37 degrees clockwise`, and
   `--order` puts both copies in one bar, with an offcut of 0. At 37 degrees each is 500.112 long, so
   the two don't fit. README.md warns of this, but neither report does.
2. **`--whole-degrees` may print a turn that the table can't be set to, and still exit with 0.** With
   both options, the job above gets `~36.870 degrees`, and nothing on standard error. So does
   `strip s 24 / part w 0,0 40,0 0,30`, with `--whole-degrees` alone. The ticket rounds every turn.
   This is NOTES.md's open question. An operator who rounds it by hand gets a part that doesn't fit.
3. **A space in a strip's name can become a width.** `strip steel 304 40`, meant as a coil of
   "steel 304" that's 40 wide, is read as bars that are 304 wide and 40 long, with no warning.
4. **A printed angle can be too coarse for a tight fit.** `strip s 50 / part r 0,0 4000,3000
   3970,3040 -30,40` gets `~36.870 degrees`, at which it's 50.009 wide. It fits if it's laid by the
   edge, as README.md says.

The owner has settled these already, and they still behave as described:

- A job that's cut short can pass for a whole one. If `part w 0,0 40,0 0,30` loses its last `0`, a
  smaller part is measured, and the exit code is 0.
- No part is laid crosswise, so `strip s 50 24` is refused for that wedge, which is 24 by 50.
- An order may take more bars than it needs. Two blanks of 4 and four of 3 take three bars of 10,
  where two would do.
