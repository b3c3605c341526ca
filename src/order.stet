// Works out how much of each strip to buy, and what to cut from it.
import ./job { Count, Job }
import ./lengths { Thousandths }
import ./plan { Placement }
import ./rows { Batch, Cut, Sizes }
import ./stock { Strip }

pub type Purchase =
  | unused
  | coil(length: Thousandths, cuts: List<Cut>)
  | bars(length: Thousandths, batches: List<Batch>)

pub data Order {
  purchases: List<Purchase>,  // One for each of the job's strips.
  left_out: List<Cut>,        // The parts that have no strip.
}

// All that the order depends on, of one part.
pub data Demand { blank: Thousandths, count: Count, strip: Size? }

pub fn demands_of(listed: Job, placements: [Placement]) -> List<Demand> {
  List.filled_by(placements.size, at => Demand {
    blank: placements[at].blank,
    count: listed.parts[at].count,
    strip: placements[at].strip,
  })
}

pub fn for_job(listed: Job, placements: [Placement]) -> Order {
  work_out(demands_of(listed, placements), listed.strips, listed.margin, listed.gap)
}

fn work_out(demands: [Demand], strips: [Strip], margin: Thousandths, gap: Thousandths) -> Order {
  sizes = Sizes { blanks: demands.map(demand => demand.blank), margin, gap }
  purchases = List.filled_by(strips.size, at => buy(strips[at], cuts_for(demands, at), sizes))
  Order { purchases, left_out: cuts_for(demands, none) }
}

fn cuts_for(demands: [Demand], strip: Size?) -> List<Cut> {
  var cuts = List<Cut>()
  for part, demand in demands {
    if demand.strip == strip { cuts.push(Cut { part, copies: demand.count }) }
  }

  cuts
}

fn buy(strip: Strip, take cuts: List<Cut>, sizes: Sizes) -> Purchase {
  if cuts.is_empty() { return :unused }

  // The sort is stable, so equal blanks stay in the order of their parts.
  cuts.sort_with((a, b) => sizes.blanks[a.part].compare(sizes.blanks[b.part]) > 0)
  length = strip.length else return :coil(rows.coil_length(cuts, sizes), cuts)
  :bars(length, rows.fill_bars(cuts, length, sizes))
}
