// Writes the answer for a part.
import ./calipers { Grip }
import ./figures
import ./fraction { Fraction }
import ./measures { Span, squared_sides }
import ./plan { Placement }

pub fn describe(name: Str, placement: Placement) -> Text {
  found = placement.measures
  lines = [
    "part {name}",
    "  width      {width(found.narrowest)}",
    "  span       {span(found.longest)}",
    "  rectangle  {rectangle(found.smallest)}",
    "  strip      {strip(placement)}",
    "  turn       {turn(found.narrowest)}",
  ]

  lines.join("\n") + "\n"
}

fn length(square: Fraction) -> Text {
  "{figures.square_root(square)} (squared: {figures.exact(square)})"
}

fn edge(grip: Grip) -> Text { "edge {grip.from}-{grip.to}" }

fn width(grip: Grip) -> Text {
  "{length(grip.squared_height())}, from {edge(grip)} to {grip.top}"
}

fn span(longest: Span) -> Text {
  "{length(longest.squared_length())}, from {longest.from} to {longest.to}"
}

fn rectangle(grip: Grip) -> Text {
  (short, long) = squared_sides(grip)
  sides = "{figures.square_root(short)} by {figures.square_root(long)}"
  var area = figures.decimal(grip.area())
  if area.starts_with("~") { area += " (exactly {figures.exact(grip.area())})" }
  "{sides}, area {area}, on {edge(grip)}, other sides at {grip.front} {grip.top} {grip.back}"
}

fn strip(placement: Placement) -> Text {
  chosen = placement.strip else return "no listed strip is wide enough"
  is_tight = chosen.fits_exactly(placement.measures.squared_width())
  label = "{chosen.name} ({chosen.listed_width} wide)"
  if is_tight { "{label}, with nothing to spare" } else { label }
}

fn turn(grip: Grip) -> Text {
  "{figures.turn_to_level(grip.edge())}, to lay {edge(grip)} along the strip"
}
