// Works out how much of each strip to buy, and what to cut from it.
import ./job { Count, Job }
import ./lengths { Thousandths }
import ./plan { Placement }
import ./rows { Batch, Cut, Sizes }
import ./stock { Strip }

pub type Purchase =
  | unused
  | coil(length: Thousandths, cuts: List<Cut>)
  | bars(length: Thousandths, batches: List<Batch>)

pub data Order {
  purchases: List<Purchase>,  // One for each of the job's strips.
  left_out: List<Cut>,        // The parts that have no strip.
}

spec fn Purchase.copies_of(self, part: Int) -> Int {
  match self {
    :unused => 0
    :coil(_, cuts) => rows.copies_in_row(cuts, part)
    :bars(_, batches) => rows.copies_in_bars(batches, part)
  }
}

// A coil is as long as its row. Each bar's row and offcut add up to the listed length.
spec fn Purchase.is_sized_for(self, strip: Strip, sizes: Sizes) -> Bool {
  match self {
    :unused => true
    :coil(length, cuts) => strip.length is none and length.value() == sizes.row_length(cuts)
    :bars(length, batches) =>
      strip.length == length and rows.add_up_to(batches, length.value(), sizes)
  }
}

// How many copies of a part are wanted, and on which strip. This is copied out of the job so that
// `work_out` can't see an outline. That's what proves `outlines_are_ignored`, and so that moving a
// part can't change the order.
data Demand { count: Count, strip: Size? }

spec fn Demand.copies_on(self, strip: Size?) -> Int {
  if @strip == strip { @count } else { 0 }
}

fn demands_of(listed: Job, placements: [Placement]) -> List<Demand> {
  require placements.size == listed.parts.size
  claim result.size == placements.size
  claim every at, demand in result {
    demand.strip == placements[at].strip and demand.count == listed.parts[at].count
  }

  List.filled_by(placements.size, at => Demand {
    count: listed.parts[at].count,
    strip: placements[at].strip,
  })
}

pub fn for_job(listed: Job, placements: [Placement]) -> Order {
  require placements.size == listed.parts.size
  claim result.purchases.size == listed.strips.size

  // Rule 7 of NOTES.md: all of a part's copies are on its strip, and none is anywhere else.
  claim every part, placement in placements {
    every at, purchase in result.purchases {
      purchase.copies_of(part) == if placement.strip == at { listed.parts[part].count } else { 0 }
    }
  }

  claim every part, placement in placements {
    rows.copies_in_row(result.left_out, part)
      == if placement.strip is none { listed.parts[part].count } else { 0 }
  }

  // Rule 8.
  spec blanks = placements.map(placement => placement.blank)
  claim every at, purchase in result.purchases {
    purchase.is_sized_for(listed.strips[at], Sizes {
      blanks,
      margin: listed.margin,
      gap: listed.gap,
    })
  }

  sizes = Sizes {
    blanks: placements.map(placement => placement.blank),
    margin: listed.margin,
    gap: listed.gap,
  }

  work_out(demands_of(listed, placements), listed.strips, sizes)
}

// This is apart from `for_job` for the reason that's given at Demand. `for_job` knows it only by
// its claims, so they have to say all that `for_job`'s do, in terms of the demands.
fn work_out(demands: [Demand], strips: [Strip], sizes: Sizes) -> Order {
  claim result.purchases.size == strips.size
  claim every at, purchase in result.purchases { purchase.is_sized_for(strips[at], sizes) }
  claim every at, purchase in result.purchases {
    every part, demand in demands { purchase.copies_of(part) == demand.copies_on(at) }
  }

  claim every part, demand in demands {
    rows.copies_in_row(result.left_out, part) == demand.copies_on(none)
  }

  purchases = List.filled_by(strips.size, at => buy(strips[at], cuts_for(demands, at), sizes))
  Order { purchases, left_out: cuts_for(demands, none) }
}

fn cuts_for(demands: [Demand], strip: Size?) -> List<Cut> {
  claim every part, demand in demands {
    rows.copies_in_row(result, part) == demand.copies_on(strip)
  }

  var cuts = List<Cut>()
  for part, demand in demands {
    invariant every other in 0..demands.size {
      rows.copies_in_row(cuts, other)
        == if other < part { demands[other].copies_on(strip) } else { 0 }
    }

    if demand.strip == strip { cuts.push(Cut { part, copies: demand.count }) }
  }

  cuts
}

fn buy(strip: Strip, take cuts: List<Cut>, sizes: Sizes) -> Purchase {
  claim result.is_sized_for(strip, sizes)
  claim every part: Int { result.copies_of(part) == rows.copies_in_row(old cuts, part) }

  if cuts.is_empty() { return :unused }

  // The sort is stable, so equal blanks stay in the order of their parts.
  cuts.sort_with((a, b) => sizes.blanks[a.part].compare(sizes.blanks[b.part]) > 0)
  length = strip.length else return :coil(rows.coil_length(cuts, sizes), cuts)
  :bars(length, rows.fill_bars(cuts, length, sizes))
}

pub spec fn have_same_stock(a: Job, b: Job) -> Bool {
  a.strips == b.strips and a.margin == b.margin and a.gap == b.gap
}

pub proof fn outlines_are_ignored(a: Job, for_a: [Placement], b: Job, for_b: [Placement]) {
  require have_same_stock(a, b), a.parts.size == b.parts.size
  require for_a.size == a.parts.size, for_b.size == b.parts.size
  require every at in 0..a.parts.size {
    a.parts[at].count == b.parts[at].count
      and for_a[at].blank == for_b[at].blank
      and for_a[at].strip == for_b[at].strip
  }

  claim if for_job(a, for_a) returns first and for_job(b, for_b) returns second { first == second }
}
