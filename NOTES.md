# Notes

## Rules that must always hold

1. A part is never given a strip that it sticks out of. When it's laid as the report says, at an
   exact turn or a whole-degree one, it stays inside its blank and never enters a margin or a gap,
   whether or not that run had `--order`. A turn that warns `longer than its blank` may overrun the
   blank, but still fits the strip and its margins.
2. Each part gets the narrowest listed strip that holds it, even with nothing to spare. A strip is
   passed over only if, inside its margins, it's too narrow at every angle or shorter than the blank.
3. The measures are the true ones: at no angle is the part narrower, or its rectangle smaller, and no
   two of its corners are farther apart than its span.
4. The corners named beside a measure are the part's own, and they give that measure.
5. Shifting or mirroring a part never changes its measurements, its blank, its strip or the order.
6. A mistake in the input is reported with its line, and no part of that job gets an answer.
7. Every copy of a part that has a strip is ordered exactly once, on that strip.
8. No bar is overfilled, and no coil is ordered short.
9. No name holds any character that Unicode calls white space.

## Other rules

### Reading a job

- A line ends at LF or CR LF, and a CR between words counts as a space. A comment that has more text
  after a lone CR, or after another of Unicode's line breaks, is a mistake, since it could hide a
  strip or a part.
- Decimal places are counted as written, so `gap 1.5000` is a mistake. A count may have leading
  zeros, but no sign.
- A plain number is ASCII digits, with or without a point and more digits. So `24.`, `.5` and `-24`
  can name a coil.
- If a job has several mistakes, only one is reported: the first line that can't be read, or else
  the first count that names no listed part, or else the first part with no area. A second margin,
  gap or count for one name is a line that can't be read, even if it agrees with the first, or no
  part has that name.

### The report

- A tie between edges or corners that README.md doesn't settle goes to the first edge of the hull,
  counting counterclockwise from its leftmost corner (the lowest, if there are two). So a mirrored
  part may name other corners. The same goes for several tied edges that need a turn of none, 45 or
  90 with `--whole-degrees`.
- In the reason that's given for a part with no strip, a strip is "wide enough" only if it has room
  for both margins too.

### Whole degrees

- It's the true turn that's rounded, and not its three printed places, so 36.4996 gives 36.
- A part that fits at its rounded turn with nothing to spare is rounded. One with some room, but
  under 10^-38, may keep its exact turn.
- `no rounded turn for 2 parts` counts parts, and not copies. Like the count of parts with no strip,
  it has commas from 1,000 up, and it isn't printed if the report couldn't be written.
