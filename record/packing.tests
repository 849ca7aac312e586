test "packed numbers read back as a list's do" (width: Width, writes: List<(u8, u32)>) {
  var words = List<u64>.filled(words_for(256, width), 0), plain = List<u64>.filled(256, 0)
  for (at, bits) in writes {
    plain[at] = ~u64(bits) & ones(width)
    pack(edit words, width, at, plain[at])
  }

  expect List.filled_by(256, at => unpack(words, width, at)) == plain
}
