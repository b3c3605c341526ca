// Writes the answer for a part, and the order.
import ./calipers { Grip }
import ./figures
import ./fraction { Fraction }
import ./job { Count, Job }
import ./measures { Span, squared_sides }
import ./order { Order }
import ./plan { Placement }
import ./rows { Batch, Cut }
import ./stock { Strip }
import ./whole_degrees { Rounding }

// There's a rounding only with --whole-degrees.
pub fn describe(name: Str, placement: Placement, listed: Job, rounding: Rounding?) -> Text {
  found = placement.measures
  lines = [
    "part {name}",
    "  width      {width(found.narrowest)}",
    "  span       {span(found.longest)}",
    "  rectangle  {rectangle(found.smallest)}",
    "  strip      {strip(placement, listed)}",
    "  turn       {turn(found.narrowest, rounding)}",
  ]

  lines.join("\n") + "\n"
}

fn length(square: Fraction) -> Text {
  "{figures.square_root(square)} (squared: {figures.exact(square)})"
}

fn edge(grip: Grip) -> Text { "edge {grip.from}-{grip.to}" }

fn width(grip: Grip) -> Text {
  "{length(grip.squared_height())}, from {edge(grip)} to {grip.top}"
}

fn span(longest: Span) -> Text {
  "{length(longest.squared_length())}, from {longest.from} to {longest.to}"
}

fn rectangle(grip: Grip) -> Text {
  (short, long) = squared_sides(grip)
  sides = "{figures.square_root(short)} by {figures.square_root(long)}"
  var area = figures.decimal(grip.area())
  if area.starts_with("~") { area += " (exactly {figures.exact(grip.area())})" }
  "{sides}, area {area}, on {edge(grip)}, other sides at {grip.front} {grip.top} {grip.back}"
}

fn strip(placement: Placement, listed: Job) -> Text {
  need = placement.need(listed.margin)
  if placement.strip is some(at) {
    chosen = listed.strips[at]
    if chosen.fits_exactly(need) { "{label(chosen)}, with nothing to spare" } else { label(chosen) }
  } else if listed.strips.any(other => other.is_too_short(need) and other.is_wide_enough(need)) {
    "no listed strip is both wide and long enough"
  } else {
    "no listed strip is wide enough"
  }
}

fn label(listed: Strip) -> Text { "{listed.name} ({listed.listed_width} wide)" }

fn turn(grip: Grip, rounding: Rounding?) -> Text {
  match rounding {
    none => exact_turn(grip)
    some(:withheld) => "{exact_turn(grip)}; don't round it"
    some(:fits(whole)) => figures.whole_turn(whole)
    some(:outgrows_blank(whole)) =>
      "{figures.whole_turn(whole)}; longer than its blank, so not for an order"
  }
}

fn exact_turn(grip: Grip) -> Text {
  "{figures.turn_to_level(grip.edge())}, to lay {edge(grip)} along the strip"
}

pub fn blank_line(placement: Placement, count: Count) -> Text {
  "  blank      {figures.length(placement.blank)} long, count {count}\n"
}

// Each block has an empty line before it.
pub fn describe_order(ordered: Order, listed: Job) -> Text {
  var text = ""
  for at, purchase in ordered.purchases {
    heading = "\norder {label(listed.strips[at])}:"
    match purchase {
      :unused => {}
      :coil(total, cuts) => {
        text.add("{heading} {figures.length(total)} of coil\n  {contents(cuts, listed)}\n")
      }
      :bars(bar, batches) => {
        text.add("{heading} {bars(batches.sum(batch => batch.bars))} of {figures.length(bar)}\n")
        for batch in batches { text.add(batch_line(batch, listed)) }
      }
    }
  }

  if not ordered.left_out.is_empty() {
    text.add("\nnot ordered: {contents(ordered.left_out, listed)}\n")
  }

  text
}

fn batch_line(batch: Batch, listed: Job) -> Text {
  "  {bars(batch.bars)}: {contents(batch.cuts, listed)}; offcut {figures.length(batch.offcut)}\n"
}

// `with_noun` would put commas in the number.
fn bars(count: Int) -> Text {
  if count == 1 { "1 bar" } else { "{count} bars" }
}

fn contents(cuts: [Cut], listed: Job) -> Text {
  cuts.map(cut => "{listed.parts[cut.part].name} x{cut.copies}").join(", ")
}
