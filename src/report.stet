// Writes the answer for a part.
import ./calipers { Grip }
import ./figures
import ./fraction { Fraction }
import ./job { Job }
import ./measures { Span, squared_sides }
import ./plan { Placement }
import ./stock { Strip }

pub fn describe(name: Str, placement: Placement, listed: Job) -> Text {
  found = placement.measures
  lines = [
    "part {name}",
    "  width      {width(found.narrowest)}",
    "  span       {span(found.longest)}",
    "  rectangle  {rectangle(found.smallest)}",
    "  strip      {strip(placement, listed)}",
    "  turn       {turn(found.narrowest)}",
  ]

  lines.join("\n") + "\n"
}

fn length(square: Fraction) -> Text {
  "{figures.square_root(square)} (squared: {figures.exact(square)})"
}

fn edge(grip: Grip) -> Text { "edge {grip.from}-{grip.to}" }

fn width(grip: Grip) -> Text {
  "{length(grip.squared_height())}, from {edge(grip)} to {grip.top}"
}

fn span(longest: Span) -> Text {
  "{length(longest.squared_length())}, from {longest.from} to {longest.to}"
}

fn rectangle(grip: Grip) -> Text {
  (short, long) = squared_sides(grip)
  sides = "{figures.square_root(short)} by {figures.square_root(long)}"
  var area = figures.decimal(grip.area())
  if area.starts_with("~") { area += " (exactly {figures.exact(grip.area())})" }
  "{sides}, area {area}, on {edge(grip)}, other sides at {grip.front} {grip.top} {grip.back}"
}

fn strip(placement: Placement, listed: Job) -> Text {
  need = placement.need(listed.margin)
  if placement.strip is some(at) {
    chosen = listed.strips[at]
    if chosen.fits_exactly(need) { "{label(chosen)}, with nothing to spare" } else { label(chosen) }
  } else if listed.strips.any(other => other.is_too_short(need) and other.is_wide_enough(need)) {
    "no listed strip is both wide and long enough"
  } else {
    "no listed strip is wide enough"
  }
}

fn label(listed: Strip) -> Text { "{listed.name} ({listed.listed_width} wide)" }

fn turn(grip: Grip) -> Text {
  "{figures.turn_to_level(grip.edge())}, to lay {edge(grip)} along the strip"
}
