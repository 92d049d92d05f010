// How common each token is in a block of version 1 of the format, as its share of a table whose
// size is a power of two. The package only reads these, and only tests count or write them.
//
// It's stored as bits, lowest first, and padded with zeros to a whole byte:
//
//   4 bits    the base-2 logarithm of the table's size, from 0 to 11
//   the rest  for tokens 0, 1, 2… until the table is full, the token's share plus 1, as n zeros, a
//             one, and the n bits that are below the number's highest (an Elias gamma code)

import cursor/low_bits

pub const max_log = 11

pub type Log = Int where 0 <= it <= max_log
pub type Share = Int where 0 <= it <= 1 << max_log

// Item t of `shares` is token t's. They add up to the table's size, and the last isn't 0.
pub type Frequencies { pub readonly log: Log, pub readonly shares: List<Share> }
  where shares.size <= 256

// Every token that occurs gets a share of at least 1.
pub fn Frequencies.of(tokens: [u8]) -> Frequencies {
  require 0 < tokens.size < 1 << 32

  all_counts = histogram(tokens)
  last = all_counts.find_last_where(count => count > 0) else panic("there's at least one token")
  counts = all_counts[..=last]

  // A short block gets a small table, which is quicker to build and to describe. It still has a
  // place for every token, since it has at least as many places as the block has tokens.
  is_uniform = counts[last] == tokens.size
  log: Log = if is_uniform { 0 } else { min(u64(tokens.size - 1).bit_width(), max_log) }
  total = 1 << log
  var shares = counts.map(count => {
    if count == 0 { 0 } else { max((count * total + tokens.size / 2) / tokens.size, 1) }
  })

  // Rounding leaves the sum a little off. The largest share is the one that feels it least.
  excess = shares.sum() - total
  for _ in 0..excess.abs() {
    largest = shares.find_max_by(share => share) else panic("there's at least one token")
    shares[largest] -= excess.sign()
  }

  Frequencies { log, shares: shares.map(share => Share(share)) }
}

// Neighbors are counted in separate rows, so that in a run of one token, each addition doesn't have
// to wait for the last.
fn histogram(tokens: [u8]) -> List<Int> {
  var rows = [[u32(0); 256]; 4], at: Size = 0
  while at + 4 <= tokens.size {
    for k in 0..4 { rows[k][Int(tokens[at + k])] +%= 1 }
    at += 4
  }

  for token in tokens[at..] { rows[0][Int(token)] +%= 1 }
  List.filled_by(256, t => Int(rows[0][t]) + rows[1][t] + rows[2][t] + rows[3][t])
}

pub fn Frequencies.bytes(self) -> List<u8> {
  var writer = low_bits.Writer.new()
  writer.put(@log, 4)
  for share in @shares {
    low_width = u64(share + 1).bit_width() - 1
    writer.unary(u32(low_width))
    writer.put(share + 1, low_width)
  }

  writer.finish()
}

// Returns the frequencies that `input` starts with, and the bytes after them, or none if it doesn't
// start with a table that's exactly full.
pub fn Frequencies.read(input: [u8]) -> (Frequencies, [u8])? {
  claim never panics

  var reader = low_bits.reader(input), shares = List<Share>()
  log = try Log.of(reader.unsigned(4) catch _ { return none })
  var room = 1 << log
  while room > 0 {
    decreases 256 - shares.size

    low_width = reader.unary() catch _ { return none }
    if low_width > max_log or shares.size == 256 { return none }
    share = (1 << low_width) - 1 + (reader.unsigned(low_width) catch _ { return none })
    if share > room { return none }
    shares.push(share)
    room -= share
  }

  (Frequencies { log, shares }, input[reader.position.ceil_div(8)..])
}
