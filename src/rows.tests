type Blank = Int where 1 <= it <= 12
type Copies = Int where 1 <= it <= 15
type Few = Int where 0 <= it <= 3
type Spare = Int where 0 <= it <= 30
type Parts = List<(Blank, Copies)> where 1 <= it.size <= 8

fn nat(n: Int) -> Nat { Nat.from_u64(u64(n)) }

// The model's row has an entry for each copy, which is the position of its part.
fn taken(row: [Int], parts: Parts, margin: Int, gap: Int) -> Int {
  row.sum(part => parts[part].0) + (row.size - 1) * gap + 2 * margin
}

fn one_by_one(cuts: [Cut]) -> List<Int> {
  cuts.flat_map(cut => List.filled(cut.copies, Int(cut.part)))
}

test "rows are as if each copy were placed alone" (
  parts: Parts,
  margin: Few,
  gap: Few,
  spare: Spare,
) {
  sizes = Sizes { blanks: parts.map(part => nat(part.0)), margin: nat(margin), gap: nat(gap) }
  wanted = List.filled_by(parts.size, part => Cut { part, copies: parts[part].1 })
  expect coil_length(wanted, sizes) == nat(taken(one_by_one(wanted), parts, margin, gap))

  length = 12 + 2 * margin + spare
  var bars = List<List<Int>>()
  for part in one_by_one(wanted) {
    if bars.find_where(bar => taken(bar + [part], parts, margin, gap) <= length) is some(at) {
      bars[at].push(part)
    } else {
      bars.push([part])
    }
  }

  batches = fill_bars(wanted, nat(length), sizes)
  expect batches.flat_map(batch => List.filled(batch.bars, one_by_one(batch.cuts))) == bars
  for at, batch in batches {
    expect batch.offcut == nat(length - taken(one_by_one(batch.cuts), parts, margin, gap))
    expect batch.bars > 0 and (at == 0 or batch.cuts != batches[at - 1].cuts)
    expect Set.of(batch.cuts.map(cut => cut.part)).size == batch.cuts.size
  }
}

test "a bar may have room for more copies than 64 bits can count" {
  sizes = Sizes { blanks: [nat(1)], margin: nat(0), gap: nat(0) }
  (cut, offcut) = (Cut { part: 0, copies: 1_000_000 }, nat(10).pow(60))
  expect fill_bars([cut], offcut.add(nat(1_000_000)), sizes)
    == [Batch { bars: 1, cuts: [cut], offcut }]
}
