// Keeps small numbers side by side in words, with `width` bits for each.

pub type Width = Int where 1 <= it <= 32

// A number may straddle two words, so the last has a spare one after it.
pub fn words_for(count: Size, width: Width) -> Size { count * width / 64 + 2 }

pub fn unpack(words: [u64], width: Width, at: Size) -> u64 {
  start = at * width
  (word, shift) = (start / 64, start % 64)
  ((words[word] >> shift) | (words[word + 1] <<% 1 <<% (63 - shift))) & ones(width)
}

pub fn pack(edit words: [u64], width: Width, at: Size, number: u64) {
  require number <= ones(width)

  start = at * width
  (word, shift) = (start / 64, start % 64)
  flips = unpack(words, width, at) ^ number
  words[word] ^= flips <<% shift
  words[word + 1] ^= flips >> 1 >> (63 - shift)
}

fn ones(width: Width) -> u64 { (u64(1) << width) - 1 }
