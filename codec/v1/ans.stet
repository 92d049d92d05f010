// A stream of byte-sized tokens in version 1 of the format. The package only reads these, and only
// tests use the Writer.
//
// They're coded by table-driven asymmetric numeral systems (tANS). Unlike a Huffman code, that can
// spend far less than a bit on a token, and in a smooth grid nearly every token is the same one.
//
// A stream is a series of blocks, each with its own frequencies, so that it follows the grid from
// calm regions to rough ones. A block is:
//
//   varint    how many tokens it has, from 1 to 32,768
//   varint    the size of the rest
//   bytes     the frequencies (frequencies.stet)
//   the rest  bits, lowest first: zeros and then a one, as padding; each lane's first state; and
//             for each token, the bits that take its lane to its next state
//
// Token i belongs to lane i % 4. The lanes' states are independent, so a processor can work on all
// four at once. Each lane ends in state 0.

import cursor
import leb128
import cursor/low_bits
import ./frequencies { Frequencies, Log, max_log }

const block_size = 1 << 15
const lanes = 4
const max_states = 1 << max_log

pub type Writer { pending: List<u8> = [], output: List<u8> = [] }

pub fn Writer.new() -> Writer { Writer {} }

// A call's tokens all go in one block, so the reader has to take them in the same runs.
pub fn Writer.put(edit self, tokens: [u8]) {
  require tokens.size <= block_size

  if @pending.size + tokens.size > block_size { @flush() }
  @pending.extend(tokens)
}

pub fn Writer.finish(take self) -> List<u8> {
  var writer = take self
  writer.flush()
  writer.output
}

fn Writer.flush(edit self) {
  if @pending.is_empty() { return }
  frequencies = Frequencies.of(@pending)
  description = frequencies.bytes()

  // The margin is for the first states, the padding, and stores that are 8 bytes wide.
  var buffer = List.filled(@pending.size * frequencies.log / 8 + 24, u8(0))
  start = encode_block(@pending, EncodingTable.of(frequencies), edit buffer)
  leb128.put(edit @output, u64(@pending.size))
  leb128.put(edit @output, u64(description.size + buffer.size - start))
  @output.extend(description)
  @output.extend(buffer[start..])
  @pending.clear()
}

pub type Reader { input: cursor.Cursor, block: List<u8> = [], at: Size = 0 }

pub fn Reader.new(input: [u8]) -> Reader { Reader { input: cursor.new(input) } }

// Returns the next run of tokens, or none if the stream is damaged or has no such run.
pub fn Reader.next_run(edit self, count: Size) -> edit [u8]? {
  if @at == @block.size and not @load_block() { return none }
  if count > @block.size - @at { return none }
  @at += count
  @block[@at - count..@at]
}

pub fn Reader.is_at_end(self) -> Bool { @at == @block.size and @input.is_at_end() }

fn Reader.load_block(edit self) -> Bool {
  // That each token gets just its share of the states is only checked at run time.
  claim never panics except [DecodingTable.of]

  count = @input.varint_size() catch _ { return false }
  stored = @input.length_prefixed() catch _ { return false }
  if not (1 <= count <= block_size) { return false }
  (frequencies, bits) = Frequencies.read(stored) else return false
  @block.truncate(count)
  @block.grow_to(count, 0)
  @at = 0
  decode_block(bits, DecodingTable.of(frequencies), edit @block)
}

// Deals the states out to the tokens, each getting its share. The stride is odd, so it reaches
// every state once, and it's about 5/8 of the table, which scatters each token's states evenly.
fn tokens_by_state(frequencies: Frequencies) -> List<u8> {
  total = 1 << frequencies.log
  stride = (total / 2 + total / 8 + 3) | 1
  var tokens = List.filled(total, u8(0)), state = 0
  for token, share in frequencies.shares {
    for _ in 0..share {
      tokens[state] = u8(token)
      state = (state + stride) & (total - 1)
    }
  }

  tokens
}

type Width = u8 where it <= max_log
type State = u16 where it < max_states

// A state gives a token. The next state is `base` plus the next `width` bits of the input.
data Transition { base: State, token: u8, width: Width }

// It's twice as long as any table, so that a base plus any bits is plainly inside it.
type DecodingTable { log: Log, transitions: [Transition; 2 * max_states] }

fn DecodingTable.of(frequencies: Frequencies) -> DecodingTable {
  log = frequencies.log
  var transitions = [Transition { base: 0, token: 0, width: 0 }; 2 * max_states]

  // A token's states are ranked from its share up to twice that.
  var ranks = frequencies.shares.map(share => Int(share))
  for state, token in tokens_by_state(frequencies) {
    rank = ranks[Int(token)]
    ranks[Int(token)] += 1
    width = log + 1 - u64(rank).bit_width()
    transitions[state] = Transition {
      base: u16((rank << width) - (1 << log)),
      token,
      width: u8(width),
    }
  }

  DecodingTable { log, transitions }
}

// Returns whether the bits were exactly those of this many tokens.
simd fn decode_block(bits: [u8], decoding: DecodingTable, edit tokens: [u8]) -> Bool {
  var position: Size = (bits.first() else return false).trailing_zeros() + 1
  var states = [u64(0); lanes]
  for lane in 0..lanes {
    states[lane] = low_bits.peek_at(bits, position) & ((u64(1) << decoding.log) - 1)
    position += decoding.log
  }

  var at: Size = 0
  while at + lanes <= tokens.size {
    var word = low_bits.peek_at(bits, position)
    for lane in 0..lanes {
      tokens[at + lane] = decoding.advance(edit states[lane], edit word, edit position)
    }

    at += lanes
  }

  var last_word = low_bits.peek_at(bits, position)
  for lane in 0..lanes {
    if at + lane < tokens.size {
      tokens[at + lane] = decoding.advance(edit states[lane], edit last_word, edit position)
    }
  }

  position == 8 * bits.size and (states[0] | states[1] | states[2] | states[3]) == 0
}

inline fn DecodingTable.advance(self, edit state: u64, edit word: u64, edit position: Size) -> u8 {
  transition = @transitions[Int(state)]
  state = u64(transition.base) + (word & ((u64(1) << transition.width) - 1))
  word >>= transition.width
  position += transition.width
  transition.token
}

// The encoder runs the decoder backward. Its states have the table's size added to them, so that
// shifting out a transition's bits leaves the rank.
type EncodingTable { log: Log, rules: [Rule; 256], states_by_rank: [u16; max_states] }

// A token's transitions have one of two widths, and the smaller states need the narrower. Adding
// `width_bias` to a state leaves the width above bit 16. Adding `rank_bias` to a rank gives its
// place in `states_by_rank`.
data Rule { width_bias: i32, rank_bias: i32 }

fn EncodingTable.of(frequencies: Frequencies) -> EncodingTable {
  log = frequencies.log
  var rules = [Rule { width_bias: 0, rank_bias: 0 }; 256], places = List<Int>(), first = 0
  for token, share in frequencies.shares {
    wider = log + 1 - u64(share).bit_width()
    rules[token] = Rule {
      width_bias: i32((wider << 16) - (share << wider)),
      rank_bias: i32(first - share),
    }

    places.push(first)
    first += share
  }

  var states_by_rank = [u16(0); max_states]
  for state, token in tokens_by_state(frequencies) {
    states_by_rank[places[Int(token)]] = u16((1 << log) + state)
    places[Int(token)] += 1
  }

  EncodingTable { log, rules, states_by_rank }
}

// Writes the tokens from last to first, at the end of the buffer. Returns where they start.
simd fn encode_block(tokens: [u8], encoding: EncodingTable, edit buffer: [u8]) -> Size {
  var output = BackwardBits { start: buffer.size }
  var states = [1 << encoding.log; lanes]
  var at = tokens.size - tokens.size % lanes
  for lane in reverse 0..lanes {
    if at + lane < tokens.size {
      encoding.retreat(edit states[lane], tokens[at + lane], edit output)
    }
  }

  output.flush(edit buffer)

  // In an array, the states would be kept in a vector register, which takes twice as long.
  var first = states[0], second = states[1], third = states[2], fourth = states[3]
  while at >= lanes {
    at -= lanes
    encoding.retreat(edit fourth, tokens[at + 3], edit output)
    encoding.retreat(edit third, tokens[at + 2], edit output)
    encoding.retreat(edit second, tokens[at + 1], edit output)
    encoding.retreat(edit first, tokens[at], edit output)
    output.flush(edit buffer)
  }

  for state in [fourth, third, second, first] { output.prepend(state, encoding.log) }
  output.prepend(1, 1)
  output.prepend(0, -output.count & 7)
  output.flush(edit buffer)
  output.start
}

inline fn EncodingTable.retreat(self, edit state: Int, token: u8, edit output: BackwardBits) {
  rule = @rules[Int(token)]
  width = ((state + rule.width_bias) >> 16) & 15  // It always fits, and the mask saves a guard.
  output.prepend(state, width)
  state = @states_by_rank[(state >> width) + rule.rank_bias]
}

// The low `count` bits of `word` are waiting to go in front of the byte at `start`.
type BackwardBits { start: Int, word: u64 = 0, count: Int = 0 }

inline fn BackwardBits.prepend(edit self, value: Int, width: Int) {
  @word = (@word <<% width) | (u64.wrap(value) & ((u64(1) << width) - 1))
  @count += width
}

// Leaves fewer than 8 bits waiting.
inline fn BackwardBits.flush(edit self, edit buffer: [u8]) {
  buffer.store_le64(@start - 8, (@word <<% 1) <<% (63 - @count))
  @start -= @count >> 3
  @count &= 7
}
