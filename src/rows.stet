// Lays copies of parts end to end, on a coil or on bars.
import big { Nat }
import ./lengths { Thousandths }

part proofs/rows

// Neighboring copies of the part that has this position in the job.
pub data Cut { part: Size, copies: Size } where copies > 0

// All that decides a row's length. There's a blank for each of the job's parts.
pub data Sizes { blanks: List<Thousandths>, margin: Thousandths, gap: Thousandths }

// Consecutive bars with the same contents.
pub data Batch { bars: Size, cuts: List<Cut>, offcut: Thousandths }

spec fn Sizes.blank(self, part: Int) -> Int {
  if 0 <= part < @blanks.size { @blanks[part].value() } else { 0 }
}

// A row takes its blanks, a gap between each two, and two margins.
pub spec fn Sizes.row_length(self, cuts: [Cut]) -> Int {
  opaque
  cuts.sum(cut => cut.copies * @blank(cut.part))
    + (cuts.sum(cut => cut.copies) - 1) * @gap.value()
    + 2 * @margin.value()
}

// An offcut can't be below 0, so none of these bars is overfilled.
pub spec fn add_up_to(batches: [Batch], length: Int, sizes: Sizes) -> Bool {
  opaque
  every batch in batches { batch.length(sizes) == length }
}

spec fn Batch.length(self, sizes: Sizes) -> Int { sizes.row_length(@cuts) + @offcut.value() }

spec fn Cut.copies_of(self, part: Int) -> Int {
  if @part == part { @copies } else { 0 }
}

pub spec fn copies_in_row(cuts: [Cut], part: Int) -> Int { cuts.sum(cut => cut.copies_of(part)) }

spec fn Batch.copies_of(self, part: Int) -> Int {
  opaque
  @bars * copies_in_row(@cuts, part)
}

pub spec fn copies_in_bars(batches: [Batch], part: Int) -> Int {
  batches.sum(batch => batch.copies_of(part))
}

// What one more copy adds to a row.
fn Sizes.pitch(self, part: Size) -> Thousandths {
  claim result.value() == @blank(part) + @gap.value()

  @blanks[part].add(@gap)
}

fn times(length: Thousandths, count: Size) -> Thousandths { length.mul(Nat.from_u64(u64(count))) }

// Takes at least one cut.
pub fn coil_length(cuts: [Cut], sizes: Sizes) -> Thousandths {
  claim result.value() == sizes.row_length(cuts)

  var length = times(sizes.margin, 2)
  for at, cut in cuts {
    invariant length.value() == sizes.row_length(cuts[..at]) + sizes.gap.value()

    length = length.add(times(sizes.pitch(cut.part), cut.copies))
  }

  length.checked_sub(sizes.gap) else panic("the last copy was given a gap")
}

// Puts each copy in the earliest bar with room, or else begins another. Each blank has to fit an
// empty bar. A part adds at most two batches, so the time doesn't depend on the number of copies.
pub fn fill_bars(wanted: [Cut], length: Thousandths, sizes: Sizes) -> List<Batch> {
  claim add_up_to(result, length.value(), sizes)
  claim every part: Int { copies_in_bars(result, part) == copies_in_row(wanted, part) }

  // Every copy is charged a gap, so a bar starts with one extra.
  room = length.add(sizes.gap).checked_sub(times(sizes.margin, 2)) else panic("the margins fit")
  var batches = List<Batch>()
  for cut in wanted {
    left = fill_begun(edit batches, cut, sizes)
    begin_bars(edit batches, cut.part, left, room, sizes)
  }

  batches
}

// Returns how many of the copies found no room.
fn fill_begun(edit batches: List<Batch>, wanted: Cut, sizes: Sizes) -> Size {
  claim keep_their_length(old batches, batches, sizes)
  claim gain(old batches, batches, wanted.part, wanted.copies - result)

  pitch = sizes.pitch(wanted.part)
  var left = wanted.copies, at: Size = 0
  while left > 0 and at < batches.size {
    // Each copy is either in a bar by now, or among those that are left.
    invariant gain(old batches, batches, wanted.part, wanted.copies - left)

    if batches[at].offcut.compare(pitch) >= 0 {
      cut = Cut { part: wanted.part, copies: copies_that_fit(batches[at].offcut, pitch, left) }
      bars = min(batches[at].bars, left / cut.copies)
      cut_from_first(edit batches, at, bars, cut, sizes)
      left -= bars * cut.copies
    }

    at += 1
  }

  left
}

fn begin_bars(
  edit batches: List<Batch>,
  part: Size,
  copies: Size,
  room: Thousandths,
  sizes: Sizes,
) {
  spec length = sizes.row_length([]) + room.value()
  claim if add_up_to(old batches, length, sizes) { add_up_to(batches, length, sizes) }
  claim gain(old batches, batches, part, copies)

  var left = copies
  while left > 0 {
    invariant gain(old batches, batches, part, copies - left)

    cut = Cut { part, copies: copies_that_fit(room, sizes.pitch(part), left) }
    var batch = Batch { bars: left / cut.copies, cuts: [], offcut: room }
    batch.add(cut, sizes)
    batches.push(batch)
    left %= cut.copies
  }
}

fn copies_that_fit(room: Thousandths, pitch: Thousandths, wanted: Size) -> Size {
  most = (room.div_rem(pitch) else panic("a blank has a length")).quotient
  if most.to_u64() is some(fewer) and fewer < u64(wanted) { Int(fewer) } else { wanted }
}

// Adds the cut to the first so many bars of a batch. Any others become the next batch.
fn cut_from_first(edit batches: List<Batch>, at: Size, bars: Size, cut: Cut, sizes: Sizes) {
  claim keep_their_length(old batches, batches, sizes)
  claim gain(old batches, batches, cut.part, bars * cut.copies)

  others: Size = batches[at].bars - bars
  if others > 0 {
    batches.insert(at + 1, Batch { ..batches[at], bars: others })
  }

  batches[at].bars = bars
  batches[at].add(cut, sizes)
}

fn Batch.add(edit self, cut: Cut, sizes: Sizes) {
  claim @length(sizes) == (old self).length(sizes)
  claim every part: Int {
    @copies_of(part) == (old self).copies_of(part) + @bars * cut.copies_of(part)
  }

  proof row_grows(@cuts, cut, sizes)
  @offcut = @offcut.checked_sub(times(sizes.pitch(cut.part), cut.copies)) else panic("the cut fits")
  @cuts.push(cut)
}
