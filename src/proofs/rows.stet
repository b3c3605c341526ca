// What a step in filling the bars keeps, and what it adds.
part of rows

// No bar has a length that none had before.
spec fn keep_their_length(before: [Batch], after: [Batch], sizes: Sizes) -> Bool {
  opaque
  every batch in after {
    any had in before { had.length(sizes) == batch.length(sizes) }
  }
}

// The bars gain this many copies of one part, and no other part's number changes.
spec fn gain(before: [Batch], after: [Batch], added: Int, copies: Int) -> Bool {
  every part: Int {
    copies_in_bars(after, part)
      == copies_in_bars(before, part) + if part == added { copies } else { 0 }
  }
}

proof fn row_grows(cuts: [Cut], cut: Cut, sizes: Sizes) {
  claim sizes.row_length(cuts + [cut])
    == sizes.row_length(cuts) + (sizes.blank(cut.part) + sizes.gap.value()) * cut.copies
}
