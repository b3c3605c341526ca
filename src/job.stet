// What a shop asks for: its strips and parts, and the room to leave around them.
import big { Nat }
import ./geometry { Point }
import ./lengths { Thousandths }
import ./stock { Strip }

pub type Count = Int where 1 <= it <= 1_000_000
pub data Part { name: Text, outline: List<Point>, line_number: Int, count: Count = 1 }

pub data Job {
  strips: List<Strip> = [],
  parts: List<Part> = [],
  margin: Thousandths = Nat.zero(),
  gap: Thousandths = Nat.zero(),
}
