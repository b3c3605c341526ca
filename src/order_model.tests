// A slow, plain version of the order, for rectangles. It places one copy at a time, and shares no
// code with the program.

type Side = Int where 1 <= it <= 8
type Copies = Int where 1 <= it <= 9
type Halves = Int where 0 <= it <= 3

// Parts are in whole units, and all else is in halves.
data Tile { a: Side, b: Side, count: Copies }
type Width = Int where 1 <= it <= 24
type Length = Int where 1 <= it <= 60
data Stock { width: Width, length: Length? }
type Tiles = List<Tile> where it.size <= 8
type Stocks = List<Stock> where it.size <= 4
pub type Shop { tiles: Tiles, stocks: Stocks, margin: Halves, gap: Halves }

fn units(halves: Int) -> Text { "{halves / 2}{if halves % 2 == 1 { ".5" } else { "" }}" }

pub fn Shop.job(self) -> Text {
  var text = "gap {units(@gap)}\n"
  for at, tile in @tiles {
    text.add("count p{at} {tile.count}\npart p{at} 0,0 {tile.a},0 {tile.a},{tile.b} 0,{tile.b}\n")
  }

  for at, stock in @stocks {
    text.add("strip s{at} {units(stock.width)} {stock.length.map(bar => units(bar)) else ""}\n")
  }

  text + "margin {units(@margin)}\n"
}

fn Shop.blank(self, part: Int) -> Int { 2 * max(@tiles[part].a, @tiles[part].b) }

// A row has an entry for each copy.
fn Shop.taken(self, row: [Int]) -> Int {
  row.sum(part => @blank(part)) + (row.size - 1) * @gap + 2 * @margin
}

fn Shop.strip(self, part: Int) -> Int? {
  width = 2 * min(@tiles[part].a, @tiles[part].b) + 2 * @margin
  List
    .filled_by(@stocks.size, at => Int(at))
    .filter(at => @stocks[at].width >= width)
    .filter(at => not (@stocks[at].length is some(bar) and bar < @taken([part])))
    .sorted_by(at => (@stocks[at].width, at))
    .first()
}

fn contents(row: [Int]) -> Text {
  row.chunks_by(part => part).map(run => "p{run[0]} x{run.size}").join(", ")
}

fn bars(count: Int) -> Text { "{count} bar{if count == 1 { "" } else { "s" }}" }

fn Shop.on_bars(self, copies: [Int], length: Int) -> Text {
  var begun = List<List<Int>>()
  for part in copies {
    if begun.find_where(row => @taken(row + [part]) <= length) is some(at) {
      begun[at].push(part)
    } else {
      begun.push([part])
    }
  }

  var text = "{bars(begun.size)} of {units(length)}\n"
  for run in begun.chunks_by(row => contents(row)) {
    text.add("  {bars(run.size)}: {contents(run[0])}; offcut {units(length - @taken(run[0]))}\n")
  }

  text
}

// Returns all that's printed after the parts.
pub fn Shop.order(self) -> Text {
  var copies = List<Int>(), text = ""
  for part, tile in @tiles { copies.grow_by(tile.count, part) }
  for at, stock in @stocks {
    row = copies.filter(part => @strip(part) == at).sorted_by(part => (-@blank(part), part))
    if row.is_empty() { continue }
    text.add("\norder s{at} ({units(stock.width)} wide): ")
    text.add(match stock.length {
      some(bar) => @on_bars(row, bar)
      none => "{units(@taken(row))} of coil\n  {contents(row)}\n"
    })
  }

  rest = copies.filter(part => @strip(part) is none)
  if rest.is_empty() { text } else { "{text}\nnot ordered: {contents(rest)}\n" }
}
