# Notes

## Open questions

- **How large can a coordinate be?** The spec gives no range. Coordinates from -10^18 to 10^18 are
  measured, since their products fit 128 bits, and any other is refused.
- **Is an outline with no area a part?** If all its corners lie on one line, it's taken for a mistake
  in the drawing and refused, and isn't given a width of 0.
- **Are strips' widths whole numbers too?** The spec says that only of outlines, so a strip may have
  a decimal width such as 12.7, which is read exactly.
- **Do strips have a length, or does a cut need clearance?** The spec names neither. A strip is as
  long as it needs to be, and a part may touch both of its sides.
- **May a part's name have a comma?** It's refused, since a name such as `M3,5` can't be told from
  one that has run into its first corner, as in `part plate0,0 40,0 40,30 0,30`. Allowing it safely
  would take a mark around or after the name. So would catching a line that has no name and also no
  comma in its first corner: `part 0.0 40,0 40,30 0,30` is a triangle named `0.0`.
- **Should a job with no parts be a mistake?** It prints nothing and exits with 0, even if the input
  is empty. A job has no end mark either, so one that was cut short is measured as far as it goes,
  and its last part may have lost corners.
- **Are names that only look alike the same name?** They're compared byte by byte, so two parts may
  both be shown as `café`, or differ only by an invisible character. Refusing those is the other way.

## Rules that must always hold

1. A part is never given a strip that it sticks out of, when it's laid as the report says.
2. Each part gets the narrowest listed strip that holds it, even with nothing to spare. It's turned
   away only if no listed strip holds it at any angle.
3. The measures are the true ones: at no angle is the part narrower, or its rectangle smaller, and no
   two of its corners are farther apart than its span.
4. The corners named beside a measure are the part's own, and they give that measure.
5. Shifting or mirroring a part never changes its measurements, or its strip.
6. A mistake in the input is reported with its line, and no part of that job gets an answer.

## Other rules

- Of several rectangles with the least area, the one with the shortest side is reported, so that
  mirroring a part can't change the sides.
- Any other tie between corners goes to the first edge of the hull, counting counterclockwise from
  its leftmost corner (the lowest, if there are two). So a mirrored part may name other corners.
- Of strips with the same width, the one that's listed first is chosen.
- If a job has several mistakes, only one is reported: the first line that can't be read, or if all
  can, the first part with no area.
- A line ends at LF or CR LF, and a CR between words counts as a space. A comment that has more text
  after a lone CR, or after another of Unicode's line breaks, is a mistake, since it could hide a
  strip or a part.
