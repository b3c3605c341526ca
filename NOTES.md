# Notes

## Open questions

- **Should a name be refused for a character that looks blank, but isn't white space to Unicode?**
  Rule 9 goes by Unicode's list, so a name may still hold U+200B, U+2800 or U+3164. The last two can
  look like a space, and with one after `flat`, `strip flat 24 3000` is a coil that's 3000 wide.

## Rules that must always hold

1. A part is never given a strip that it sticks out of, and never enters a margin or a gap, when
   it's laid as the report says.
2. Each part gets the narrowest listed strip that holds it, even with nothing to spare. A strip is
   passed over only if, inside its margins, it's too narrow at every angle or shorter than the blank.
3. The measures are the true ones: at no angle is the part narrower, or its rectangle smaller, and no
   two of its corners are farther apart than its span.
4. The corners named beside a measure are the part's own, and they give that measure.
5. Shifting or mirroring a part never changes its measurements, its blank, its strip or the order.
6. A mistake in the input is reported with its line, and no part of that job gets an answer.
7. Every copy of a part that has a strip is ordered exactly once, on that strip.
8. No bar is overfilled, and no coil is ordered short.
9. No name holds white space of any kind.
10. A part that has a strip, cut at a whole-degree turn that carries no warning, fits its strip, its
    margins and its blank, whether or not that run had `--order`.

## Other rules

- Of several rectangles with the least area, the one with the shortest side is reported, so that
  mirroring a part can't change the sides.
- Of several edges with the least width, `width` and `turn` name the one that makes the part shortest
  along the strip, compared before rounding.
- Any other tie between corners goes to the first edge of the hull, counting counterclockwise from
  its leftmost corner (the lowest, if there are two). So a mirrored part may name other corners.
- The first edge also gives the turn for `--whole-degrees`, if several that tie for width and length
  need none, 45 or 90.
- `--whole-degrees` rounds the true turn, and not its three printed places, so 36.4996 gives 36.
- It keeps a part's exact turn if, at the rounded one, the part would be too wide for its strip or
  too long for its bar, inside the margins, or, with `--order`, longer than its blank. No strip or
  blank grows to let a turn be rounded.
- `no rounded turn for 2 parts` counts parts, and not copies. Like the count of parts with no strip,
  it has commas from 1,000 up, and it isn't printed if the report couldn't be written.
- A part that fits at its rounded turn with nothing to spare is rounded. One with some room, but
  under 10^-38, may keep its exact turn.
- Of strips with the same width, the one that's listed first is chosen.
- If a job has several mistakes, only one is reported: the first line that can't be read, or else
  the first count that names no listed part, or else the first part with no area.
- A plain number, which can't name a coil, is ASCII digits, with or without a point and more digits.
  So `24.`, `.5` and `-24` still can.
- A second margin, gap or count for one name is a line that can't be read, even if it agrees with the
  first, or no part has that name.
- Decimal places are counted as written, so `gap 1.5000` is a mistake. A count may have leading
  zeros, but no sign.
- A strip is "wide enough" only if it has room for both margins too.
- A line ends at LF or CR LF, and a CR between words counts as a space. A comment that has more text
  after a lone CR, or after another of Unicode's line breaks, is a mistake, since it could hide a
  strip or a part.
