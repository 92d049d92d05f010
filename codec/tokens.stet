// Splits any 32-bit code into a byte-sized token and some raw bits.
//
// A code under 64 is its own token. For a larger one, the token says how wide it is and gives its
// top three bits. The bits below those are close to random, and are stored raw.

import cursor/low_bits

const first_large = 64
const token_count = 168

pub simd fn split_codes(codes: [u32], edit tokens: [u8], edit raw: low_bits.Writer) {
  require tokens.size == codes.size

  var all_bits = u32(0)
  for k in 0..codes.size {
    tokens[k] = u8.wrap(codes[k])
    all_bits |= codes[k]
  }

  if all_bits < first_large { return }
  for k, code in codes {
    (token, width) = split(code)
    tokens[k] = token
    raw.put(code, width)
  }
}

// Returns a code's token, and how many of its low bits are stored raw.
inline fn split(code: u32) -> (u8, Int) {
  is_large = Int(code >= first_large)
  width = is_large * (code.bit_width() - 3)
  (u8((code >> width) + 4 * width + 44 * is_large), width)
}

// The smallest code that has a token, and how many raw bits are added to that.
data Bucket { lowest: u32, width: RawWidth }
type RawWidth = u8 where it <= 29

const buckets = List.filled_by(token_count, token => {
  if token < first_large { return Bucket { lowest: u32(token), width: 0 } }
  width = token / 4 - 12
  Bucket { lowest: u32((4 + token % 4) << width), width: u8(width) }
})

// Returns the position after the raw bits that it used, or none if a token stands for no code.
pub simd fn join_codes(tokens: [u8], raw: [u8], start: Size, edit codes: [u32]) -> Size? {
  require codes.size == tokens.size

  var all_bits = u32(0)
  for k in 0..tokens.size {
    codes[k] = tokens[k]
    all_bits |= codes[k]
  }

  if all_bits < first_large { return start }
  var position = start
  for k, token in tokens {
    bucket = try buckets.get(token)
    low = low_bits.peek_at(raw, position) & ((u64(1) << bucket.width) - 1)
    codes[k] = bucket.lowest | u32(low)
    position += bucket.width
  }

  position
}

// The raw bits are exactly what a code has beyond its token's bucket.
pub proof fn tokens_lose_nothing(code: u32) {
  claim split(code).0 < token_count
  claim buckets[split(code).0].width == split(code).1
  claim buckets[split(code).0].lowest == code >> split(code).1 << split(code).1
}
