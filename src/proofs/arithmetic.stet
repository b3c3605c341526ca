// Facts about whole numbers, with no geometry in them.

// The geometric mean of two numbers is at most their average.
pub proof fn means(a: Int, b: Int, low: Int) {
  require a >= 0, b >= 0, low * low <= a * b
  claim 2 * low <= a + b
  claim if low * low < a * b { 2 * low < a + b }
}

pub proof fn squares_keep_order(a: Int, b: Int) {
  require a >= 0, b >= 0
  claim (a <= b) == (a * a <= b * b), (a < b) == (a * a < b * b)
}

pub proof fn products_keep_order(a: Int, b: Int, c: Int, d: Int) {
  require 0 <= a <= b, 0 <= c <= d
  claim 0 <= a * c <= b * d
}

pub proof fn scaling_keeps_order(a: Int, b: Int, factor: Int) {
  require factor > 0
  claim (a * factor <= b * factor) == (a <= b)
}

pub proof fn weighted_sum(scale: Int, a: Int, b: Int, total: Int, x: Int, y: Int, z: Int) {
  require scale > 0, a >= 0, b >= 0, x >= 0, y >= 0, z >= 0
  require scale * scale * total == a * a * x + a * b * y + b * b * z
  claim total >= 0
  claim if a > 0 and b > 0 and y > 0 { total > 0 }
}
