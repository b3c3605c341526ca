import ./reading

// Rounds the turn of the job's first part. The job must give that part a strip.
fn rounding(text: Str, with_order: Bool = false) -> Rounding {
  listed = reading.parse(text)
  placement = plan.place_all(listed)[0]
  expect placement.strip is not none
  choose_turn(listed.parts[0].outline, placement, listed, with_order)
}

fn degrees(text: Str, with_order: Bool = false) -> Int? {
  rounding(text, with_order).turn()?.degrees
}

// The sizes in these tests come from mpmath. At 37 degrees, the wedge grows from 24 to 24.0726 wide
// and gets no longer. The plate, which is 20 by 50, grows to 20.1135 by 50.0453.
const wedge = "part wedge 0,0 40,0 0,30\n"
const plate = "part plate 0,0 40,30 28,46 -12,16\n"

test "a rounded turn has to keep the part between the side margins" {
  part = each(wedge, "part mirrored 0,0 -40,0 0,30\n")
  expect degrees("{part}strip s 24") is none
  expect degrees("{part}strip s 24.0726") is none
  expect degrees("{part}strip s 24.0727") == 37
  expect degrees("{part}margin 1.5\nstrip s 27.0726") is none
  expect degrees("{part}margin 1.5\nstrip s 27.0727") == 37
}

test "a rounded turn has to keep the part between a bar's end margins" {
  expect degrees("{plate}strip s 30 50.045") is none
  expect degrees("{plate}strip s 30 50.046") == 37
  expect degrees("{plate}margin 1\nstrip s 30 52.045") is none
  expect degrees("{plate}margin 1\nstrip s 30 52.046") == 37
}

test "in an order, a rounded turn has to keep the part inside its blank" {
  stock = each("strip s 30", "strip s 30 500\ngap 5")
  expect degrees("{plate}{stock}") == 37
  expect degrees("{plate}{stock}", with_order: true) is none
  expect degrees("{wedge}{stock}", with_order: true) == 37

  // The order may come from another run.
  expect rounding("{plate}{stock}") is :outgrows_blank(_)
  expect rounding("{wedge}{stock}") is :fits(_)
}

test "a part that fits at its rounded turn with nothing to spare is rounded" {
  (corners, width, hair_less, turn) = each(
    ("0,0 300,2 150,30", "30", "29.", 0),
    ("0,0 100,0 174,100", "50", "49.", 30),
    ("0,0 0,100 -100,174", "50", "49.", 60),
    ("0,0 -2,300 30,150", "32", "31.", 90),
  )

  expect degrees("part p {corners}\nstrip s {width}") == turn
  expect degrees("part p {corners}\nstrip s {hair_less}{"9".repeat(80)}") is none
}

test "a turn of 45 is whole already, however tight the fit" {
  width = "14.14213562373095048801688724209698078569671875376948073176679737990733"
  expect degrees("part p 0,0 30,30 20,40 -10,10\nstrip s {width} 42.427", with_order: true) == 45
}

test "the fit of the largest parts is decided to 30 places" {
  part = "part wedge 0,0 1000000000000000000,0 0,750000000000000000\n"
  expect degrees("{part}strip s 601815023152048279.917977000441489841425637709830") is none
  expect degrees("{part}strip s 601815023152048279.917977000441489841425637709831") == 37
}
