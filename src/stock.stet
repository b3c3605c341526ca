// Chooses the strip for a part.
import ./fraction { Fraction }

pub data Strip {
  name: Text,
  width: Fraction,
  listed_width: Text,  // The width as the job wrote it, for the report.
}

// Takes the square of the part's width.
fn Strip.holds(self, squared_width: Fraction) -> Bool {
  squared_width.compare(@width.squared()) <= 0
}

pub fn Strip.fits_exactly(self, squared_width: Fraction) -> Bool {
  squared_width.compare(@width.squared()) == 0
}

// Returns the position of the narrowest strip that holds a part, or of the first, if several tie.
pub fn choose(strips: [Strip], squared_width: Fraction) -> Size? {
  var chosen: Size? = none
  for at, strip in strips {
    if chosen is some(best) and strips[best].width.compare(strip.width) <= 0 { continue }
    if strip.holds(squared_width) { chosen = at }
  }

  chosen
}
