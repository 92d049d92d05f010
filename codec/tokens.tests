test "the codes at both ends of every bucket come back" {
  codes =
    buckets.flat_map(bucket => [bucket.lowest, bucket.lowest + ((u32(1) << bucket.width) - 1)])
  var tokens = List.filled(codes.size, u8(0)), writer = low_bits.Writer.new()
  split_codes(codes, edit tokens, edit writer)
  raw = writer.finish()

  var read_back = List.filled(codes.size, u32(0))
  end = join_codes(tokens, raw, 0, edit read_back) else panic("each token stands for a code")
  expect read_back == codes and end.ceil_div(8) == raw.size
  expect codes.last() == u32.max_value()
}

test "a token that stands for no code is refused" {
  var codes = [u32(0)]
  expect join_codes([token_count], [], 0, edit codes) is none
}
