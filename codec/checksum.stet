// The CRC-32C of some bytes, with long ones shared among threads.

import crc
import parallel

const piece_size = 1 << 19

// CRC-32C's polynomial, with the coefficient of x^0 in the top bit.
const polynomial: u32 = 0x82f6_3b78

pub fn of(bytes: [u8]) -> u32 { in_pieces(bytes, piece_size, piece_factor) }

const piece_factor = factor_for(piece_size)

// The checksum of a joined to b is a's times `factor_for(b.size)`, plus b's.
fn in_pieces(bytes: [u8], size: Size, factor: u32) -> u32 {
  require size > 0

  whole = bytes.size / size
  var sum = u32(0)
  for part in parallel.filled_by(whole, n => crc.crc32c(0, bytes.chunk(n, size))) {
    sum = multiply(sum, factor) ^ part
  }

  crc.crc32c(sum, bytes[whole * size..])
}

// Returns x^(8 * size), modulo the polynomial.
fn factor_for(size: Size) -> u32 {
  var factor = u32(1) << 31, square = u32(1) << 23
  for bit in 0..u64(size).bit_width() {
    if (size >> bit) & 1 == 1 { factor = multiply(factor, square) }
    square = multiply(square, square)
  }

  factor
}

fn multiply(a: u32, b: u32) -> u32 {
  var product = u32(0), term = b
  for bit in reverse 0..32 {
    product ^= term * ((a >> bit) & 1)
    term = (term >> 1) ^ (polynomial * (term & 1))
  }

  product
}
