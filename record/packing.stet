// Keeps small numbers side by side in words, with `width` bits for each.

pub type Width = Int where 1 <= it <= 32

// A number may straddle two words, so the last has a spare one after it.
pub fn words_for(count: Size, width: Width) -> Size { count * width / 64 + 2 }

// Counts from the first word's lowest bit. There are only zeros after the last word.
spec fn bit_at(words: [u64], place: Int) -> Bool {
  place >= 0 and has_bit(words.get(place / 64) else 0, place % 64)
}

pub spec fn number_at(words: [u64], width: Width, at: Size) -> u64 {
  opaque

  claim every n in 0..64 {
    has_bit(result, n) == (n < width and bit_at(words, at * width + n))
  }

  start = at * width
  window(words.get(start / 64) else 0, words.get(start / 64 + 1) else 0, start % 64) & ones(width)
}

pub fn unpack(words: [u64], width: Width, at: Size) -> u64 {
  claim result == number_at(words, width, at)

  start = at * width
  (word, shift) = (start / 64, start % 64)
  window(words[word], words[word + 1], shift) & ones(width)
}

pub fn pack(edit words: [u64], width: Width, at: Size, number: u64) {
  require number <= ones(width)

  claim every other: Size {
    number_at(words, width, other)
      == if other == at { number } else { number_at(old words, width, other) }
  }

  start = at * width
  (word, shift) = (start / 64, start % 64)
  flips = unpack(words, width, at) ^ number
  spec before = words
  (words[word], words[word + 1]) = flip_window(words[word], words[word + 1], shift, flips)

  prove every n in width..64 { not has_bit(flips, n) }
  prove every place: Int {
    bit_at(words, place)
      == (bit_at(before, place)
        != (start <= place < start + width and has_bit(flips, place - start)))
  }

  prove every other: Size {
    number_at(words, width, other)
      == if other == at { number } else { number_at(before, width, other) }
  } by {
    prove other == at or other * width + width <= start or other * width >= start + width
    equal_by_bits(
      number_at(words, width, other),
      if other == at { number } else { number_at(before, width, other) },
    )
  }
}

// Adds zeros until there's room for this many numbers.
pub fn make_room(edit words: List<u64>, width: Width, count: Size) {
  claim every at: Size {
    number_at(words, width, at) == number_at(old words, width, at)
  }

  words.grow_to(words_for(count, width), 0)
}

pub fn zeros(width: Width, count: Size) -> List<u64> {
  claim every at: Size { number_at(result, width, at) == 0 }

  List.filled(words_for(count, width), 0)
}

type Shift = Int where 0 <= it < 64

// Returns 64 bits that begin partway through a pair of words.
fn window(low: u64, high: u64, shift: Shift) -> u64 {
  claim every n in 0..64 {
    has_bit(result, n)
      == if shift + n < 64 { has_bit(low, shift + n) } else { has_bit(high, shift + n - 64) }
  }

  (low >> shift) | (high <<% 1 <<% (63 - shift))
}

fn flip_window(low: u64, high: u64, shift: Shift, flips: u64) -> (u64, u64) {
  claim every n in 0..64 {
    has_bit(result.0, n) == (has_bit(low, n) != (n >= shift and has_bit(flips, n - shift)))
      and has_bit(result.1, n)
        == (has_bit(high, n) != (n < shift and has_bit(flips, n + 64 - shift)))
  }

  (low ^ (flips <<% shift), high ^ (flips >> 1 >> (63 - shift)))
}

fn ones(width: Width) -> u64 { (u64(1) << width) - 1 }

proof fn equal_by_bits(a: u64, b: u64) {
  require every n in 0..64 { has_bit(a, n) == has_bit(b, n) }

  claim a == b
}
