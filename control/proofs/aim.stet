// Why a rotation can't outgrow its range. A product's length is the product of the lengths, and a
// step of Newton's method takes any length up to 2 to one that's at most 1, apart from rounding.
part of aim

proof fn product_is_short(a: Rotation, b: Rotation) {
  spec w = a.w * b.w - a.x * b.x - a.y * b.y - a.z * b.z
  spec x = a.w * b.x + a.x * b.w + a.y * b.z - a.z * b.y
  spec y = a.w * b.y - a.x * b.z + a.y * b.w + a.z * b.x
  spec z = a.w * b.z + a.x * b.y - a.y * b.x + a.z * b.w
  claim squared_length(w >> 30, x >> 30, y >> 30, z >> 30) <= 4 * one * one

  spec of_a = squared_length(a.w, a.x, a.y, a.z)
  spec of_b = squared_length(b.w, b.x, b.y, b.z)

  // This is Euler's four-square identity.
  prove squared_length(w, x, y, z) == of_a * of_b
  product_grows(of_a, of_b, max_squared_length, max_squared_length)
  rounding_adds_little(w, x, y, z)
}

proof fn scaled_is_short(w: Int, x: Int, y: Int, z: Int, scale: Int) {
  spec length = squared_length(w, x, y, z)

  require length <= 4 * one * one, scale == (3 * one - (length >> 30)) >> 1

  claim squared_length((w * scale) >> 30, (x * scale) >> 30, (y * scale) >> 30, (z * scale) >> 30)
    <= one * (one + 64)

  newton_never_overshoots(length, scale)
  rounding_adds_little(w * scale, x * scale, y * scale, z * scale)
}

proof fn newton_never_overshoots(length: Int, scale: Int) {
  require 0 <= length <= 4 * one * one, scale == (3 * one - (length >> 30)) >> 1
  claim length * (scale * scale) <= one * one * one * (one + 3)

  // Multiplied out, this says that (3 - 2 × scale) × scale² is at most 1.
  mul_nonnegative((one - scale) * (one - scale), one + 2 * scale)
}

proof fn rounding_adds_little(w: Int, x: Int, y: Int, z: Int) {
  require squared_length(w, x, y, z) <= 4 * one * one * one * one
  claim squared_length(w >> 30, x >> 30, y >> 30, z >> 30) * one * one
    <= squared_length(w, x, y, z) + 20 * one * one * one

  rounded_square(w)
  rounded_square(x)
  rounded_square(y)
  rounded_square(z)
}

proof fn rounded_square(part: Int) {
  require part * part <= 4 * one * one * one * one
  claim (part >> 30) * (part >> 30) * one * one <= part * part + 5 * one * one * one
}

proof fn root_is_within(root: Int, limit: Int) {
  require 0 <= limit, root * root <= limit * limit
  claim -limit <= root <= limit
}
