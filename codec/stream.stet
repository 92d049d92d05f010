// Stores a stream of codes, which are written and read a run at a time.
//
// A stream is a series of blocks, each with its own layout and Huffman codes, so that it follows
// the grid from calm regions to rough ones. A block's codes are packed (packing.stet) in chunks of
// 2,048, and only the stream's last chunk is shorter. A block is:
//
//   varint    how many codes it has, from 1 to 262,144
//   1 byte    its layout: 0 for singles, 1 for quads, or 2 + n for pairs(n)
//   symbols   what its codes were packed into (symbols.stet)
//   bytes     its raw bits
//   varint    how many escapes it has
//   symbols   their tokens (tokens.stet)
//   bytes     their raw bits, lowest first, after a varint with their size

import cursor
import leb128
import cursor/low_bits
import ./codes { first_steps }
import ./packing { Chunk, Count, Layout, Shift, chunk_size, max_run }
import ./planning { Trend }
import ./symbols
import ./tokens
import ./vectors { lanes }

const max_block = 1 << 18

// The writer also ends a block when it has this many symbols and escapes.
const enough_symbols = 1 << 16

pub type RunSize = Int where 0 <= it <= max_run

pub type Writer {
  chunk: Chunk = [0; chunk_size + max_run],
  filled: Int where 0 <= it < chunk_size = 0,
  block: Block = Block {},
  output: List<u8> = [],
}

// The chunks that have been packed since the last block was written.
type Block {
  count: Size = 0,
  layout: Layout = :singles,
  trend: Trend = Trend.new(),
  symbols: List<u8> = [],
  raw: List<u8> = [],
  escapes: List<u32> = [],  // Scratch space for one chunk's.
  escape_tokens: List<u8> = [],
  escape_bits: low_bits.Writer = low_bits.Writer.new(),
}

pub fn Writer.new() -> Writer { Writer {} }

// Has `fill` write the next few codes where they're kept.
pub inline fn Writer.put(edit self, count: RunSize, fill: fn(edit [u32])) {
  end = @filled + count
  fill(edit @chunk[@filled..end])
  if end >= chunk_size {
    @end_chunk(chunk_size)
    @chunk.copy_items(chunk_size, 0, end - chunk_size)
  }

  @filled = end % chunk_size
}

pub fn Writer.finish(edit self) -> List<u8> {
  if @filled > 0 {
    @chunk[@filled..@filled + lanes].fill(first_steps)
    @end_chunk(@filled)
  }

  @block.write(edit @output)
  @output.take()
}

fn Writer.end_chunk(edit self, count: Count) {
  edit block = @block
  is_full =
    block.count == max_block or block.symbols.size + block.escape_tokens.size >= enough_symbols
  if block.count == 0 or is_full or not block.trend.follow(block.layout, @chunk, count) {
    block.write(edit @output)
    block.layout = planning.choose_layout(@chunk, count)
    _ = block.trend.follow(block.layout, @chunk, count)
  }

  block.add(@chunk, count)
}

fn Block.add(edit self, codes: Chunk, count: Count) {
  (symbols_at, raw_at, tokens_at) = (@symbols.size, @raw.size, @escape_tokens.size)
  if symbols_at == 0 and count == chunk_size { @symbols.reserve(enough_symbols + chunk_size) }
  @symbols.grow_by(@layout.symbol_count(count), 0)
  @raw.grow_by(@layout.raw_size(count), 0)
  @escapes.grow_to(count + lanes, 0)
  found =
    @layout.pack(codes, count, edit @symbols[symbols_at..], edit @raw[raw_at..], edit @escapes)
  @escape_tokens.grow_by(found, 0)
  tokens.split_codes(@escapes[..found], edit @escape_tokens[tokens_at..], edit @escape_bits)
  @count += count
}

// Appends the block, if it has any codes, and empties it.
fn Block.write(edit self, edit output: List<u8>) {
  if @count == 0 { return }
  leb128.put(edit output, u64(@count))
  output.push(match @layout {
    :singles => 0
    :quads => 1
    :pairs(shift) => u8(2 + shift)
  })

  symbols.put(@symbols, edit output)
  output.extend(@raw)
  leb128.put(edit output, u64(@escape_tokens.size))
  symbols.put(@escape_tokens, edit output)
  cursor.put_length_prefixed(
    edit output,
    replace(edit @escape_bits, low_bits.Writer.new()).finish(),
  )
  (@count, @trend) = (0, Trend.new())
  @symbols.clear()
  @raw.clear()
  @escape_tokens.clear()
}

pub data Damaged {}

// A chunk is unpacked after a run's worth of room, which takes what's left of the last one.
type Place = Int where 0 <= it <= max_run + chunk_size

pub type Reader {
  input: cursor.Cursor,
  codes: Chunk = [0; max_run + chunk_size],
  at: Place = max_run,
  end: Place = max_run,

  // What's left of the block.
  remaining: Size = 0,
  layout: Layout = :singles,
  symbols: List<u8> = [],
  symbols_at: Size = 0,
  raw: [u8] = [],
  escapes: List<u32> = List.filled(lanes, u32(0)),  // These end with a row of padding.
  escapes_at: Size = 0,
}
  claim @at <= @end and @remaining <= max_block

  // The block has all that its remaining codes are unpacked from.
  claim if @remaining > 0 {
    @symbols_at + @layout.symbol_count(@remaining) <= @symbols.size
      and @layout.raw_size(@remaining) <= @raw.size
      and @escapes_at <= @escapes.size
  }

pub fn Reader.new(input: [u8]) -> Reader { Reader { input: cursor.new(input) } }

pub fn Reader.next(edit self, count: RunSize) -> edit [u32] fails Damaged {
  if @at + count > @end and (not @next_chunk() or @at + count > @end) { fail Damaged {} }
  @at += count
  @codes[@at - count..@at]
}

// Whether all of the stream has been read, and no more than that.
pub fn Reader.is_at_end(self) -> Bool { @at == @end and @is_block_done() and @input.is_at_end() }

fn Reader.is_block_done(self) -> Bool { @remaining == 0 and @escapes_at + lanes == @escapes.size }

// Returns false if the stream is damaged, or has ended.
fn Reader.next_chunk(edit self) -> Bool {
  proved require @end - @at <= max_run

  claim never panics except ["deep recursion"]

  if @remaining == 0 {
    if not @is_block_done() { return false }
    @next_block() catch _ { return false }
  }

  left_over = @end - @at
  @codes.copy_items(@at, max_run - left_over, left_over)
  count = min(@remaining, chunk_size)
  (symbol_count, raw_size) = (@layout.symbol_count(count), @layout.raw_size(count))
  @escapes_at += @layout.unpack(
    @symbols[@symbols_at..@symbols_at + symbol_count],
    @raw[..raw_size],
    @escapes[@escapes_at..],
    count,
    edit @codes[max_run..],
  ) else return false

  @symbols_at += symbol_count
  @raw = @raw[raw_size..]
  @remaining -= count
  (@at, @end) = (max_run - left_over, max_run + count)
  true
}

fn Reader.next_block(edit self) {
  proved require @remaining == 0

  claim if succeeds { @remaining > 0 }
  claim never panics except ["deep recursion"]

  count = @input.varint_size()
  if not (1 <= count <= max_block) { fail Damaged {} }
  @layout = match @input.u8() {
    0 => :singles
    1 => :quads
    byte => :pairs(Shift.of(byte - 2) else fail Damaged {})
  }

  resize(edit @symbols, @layout.symbol_count(count))
  if not symbols.read(edit @input, edit @symbols) { fail Damaged {} }
  @raw = @input.bytes(@layout.raw_size(count))

  escape_count = @input.varint_size()
  if escape_count > count { fail Damaged {} }
  var escape_tokens = List.filled(escape_count, u8(0))
  if not symbols.read(edit @input, edit escape_tokens) { fail Damaged {} }
  bits = @input.length_prefixed()
  resize(edit @escapes, escape_count + lanes)
  end = tokens.join_codes(escape_tokens, bits, 0, edit @escapes[..escape_count])
    else fail Damaged {}
  if end.ceil_div(8) != bits.size { fail Damaged {} }
  (@remaining, @symbols_at, @escapes_at) = (count, 0, 0)
}

// Keeps what's in the list, which saves clearing it.
fn resize<N: Addable>(edit list: List<N>, size: Size) {
  list.truncate(size)
  list.grow_to(size, 0)
}
