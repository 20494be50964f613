// Why a window whose masks add up holds just the numbers that were read from it.
part of window

proof fn picks_are_right(mask: u8) {
  claim every bit in 0..8 {
    if has_bit(mask, bit) { picks[mask].get(rank(mask, bit)) == 2 * bit }
  }

  claim every k in mask.count_ones()..16 { picks[mask][k] == 1 }
}

spec fn is_sparse(values: [u8; window_size]) -> Bool {
  every k in 0..32 { values[2 * k] == 0 or values[2 * k + 1] == 0 }
}

spec fn is_merged(values: [u8; window_size], merged: [u8; window_size], filled: u32) -> Bool {
  every k in 0..32 {
    merged[2 * k] == values[2 * k] | values[2 * k + 1]
      and merged[2 * k + 1] == 0
      and has_bit(filled, k) == (merged[2 * k] != 0)
  }
}

spec fn is_shuffled(
  merged: [u8; window_size],
  filled: u32,
  packed: [u8; window_size],
  quarter: Int,
) -> Bool {
  0 <= quarter < 4 and every k in 0..16 {
    packed[16 * quarter + k]
      == merged[16 * quarter + (picks[u8.wrap(filled >> (8 * quarter))][k] & 15)]
  }
}

proof fn quarter_is_packed(
  values: [u8; window_size],
  merged: [u8; window_size],
  filled: u32,
  packed: [u8; window_size],
  quarter: Int,
) {
  require is_sparse(values),
    is_merged(values, merged, filled),
    is_shuffled(merged, filled, packed, quarter)

  spec mask = u8.wrap(filled >> (8 * quarter))
  claim mask.count_ones() <= 8
  claim packed[16 * quarter..][..mask.count_ones()]
    == kept(values[16 * quarter..16 * quarter + 16], 0)
  claim every k in mask.count_ones()..16 { packed[16 * quarter + k] == 0 }

  slots = range_list(0, 8).map(pair => merged[2 * (8 * quarter + pair)])
  (items, shuffled) = (values[16 * quarter..16 * quarter + 16], packed[16 * quarter..][..16])
  picks_are_right(mask)

  packing.shuffle_keeps(slots, 0, mask, shuffled, 8)
  packing.merging_keeps(slots, items, 0, 8)
}

// A word is at `start`, and the next one follows it, unless the text ends there.
spec fn is_tile(
  text: [u8],
  size: Int,
  prefix: [u8],
  values: [u8; window_size],
  start: Int,
) -> Bool {
  require 0 <= start < window_size, size < window_size

  word = " " + word_for(prefix, values[start])
  end = start + word.size
  end <= size
    and appears_at(text, word, start)
    and (end == size or values[end] != 0)
    and every k in start + 1..end { values[k] == 0 }
}

// Each value that isn't 0 is where its word starts, and those words cover the text.
spec fn is_tiled(text: [u8], size: Int, prefix: [u8], values: [u8; window_size]) -> Bool {
  0 <= size < window_size
    and size <= text.size
    and (size == 0 or values[0] != 0)
    and every k in 0..window_size { values[k] == 0 or is_tile(text, size, prefix, values, k) }
}

proof fn tiles_spell(
  text: [u8],
  size: Int,
  prefix: [u8],
  values: [u8; window_size],
  start: Int,
  limit: Int,
) {
  require is_tiled(text, size, prefix, values), 0 <= start <= size <= limit <= window_size
  require start == size or values[start] != 0
  decreases size - start
  claim text[start..size] == spelled(prefix, kept(values[start..limit], 0))

  if start < size {
    word = " " + word_for(prefix, values[start])
    end = start + word.size
    tiles_spell(text, size, prefix, values, end, limit)
    prove kept(values[start + 1..end], 0) == []
  }
}

proof fn label_masks_tile(size: Int, starts: u64, wide: u64) {
  require 0 <= size <= 48, starts *% 0b011 +% wide *% 0b100 == (u64(1) << size) - 1
  require wide & ~starts == 0,
    every k in 0..64 {
      not (has_bit(starts, k) and has_bit(starts, k + 1))
        and not (has_bit(wide, k) and has_bit(starts, k + 2))
    }

  claim size == 0 or has_bit(starts, 0) by bits
  claim every k in 0..64 {
    if has_bit(wide, k) {
      is_edge(size, starts, k + 3)
    } else {
      not has_bit(starts, k) or is_edge(size, starts, k + 2)
    }
  } by bits
}

// A word starts here, or the text ends.
spec fn is_edge(size: Int, starts: u64, at: Int) -> Bool {
  at == size or (at < size and has_bit(starts, at))
}

proof fn labels_tile(text: [u8], size: Int, starts: u64, wide: u64, values: [u8; window_size]) {
  require text.size >= window_size + 2, 0 <= size <= 48, digit(text[size]) >= 10
  require starts *% 0b011 +% wide *% 0b100 == (u64(1) << size) - 1, wide & ~starts == 0
  require every k in 0..window_size {
    if has_bit(starts, k) { text[k] == ' ' and text[k + 1] -% '1' < 9 }
  }

  require every k in 0..window_size {
    if has_bit(wide, k) { text[k + 1] == '1' and digit(text[k + 2]) < 10 }
  }

  require every k in 0..window_size {
    values[k] == if has_bit(starts, k) { label_at(text, k) } else { 0 }
  }

  claim is_tiled(text, size, "", values), is_sparse(values)

  label_masks_tile(size, starts, wide)
  prove every k in 0..window_size { (values[k] != 0) == has_bit(starts, k) }
  prove every k in 0..window_size {
    if has_bit(starts, k) { is_tile(text, size, "", values, k) }
  } by {
    if has_bit(wide, k) {
      prove word_for("", values[k]) == [text[k + 1], text[k + 2]]
    } else {
      prove digit(text[k + 2]) >= 10
      prove word_for("", values[k]) == [text[k + 1]]
    }
  }
}

proof fn name_masks_tile(size: Int, starts: u64, wide: u64, widest: u64) {
  require 0 <= size < 64, wide & ~starts == 0, widest & ~wide == 0
  require starts *% 0b00111 +% wide *% 0b01000 +% widest *% 0b10000 == (u64(1) << size) - 1
  require every k in 0..64 {
    not (has_bit(starts, k) and (has_bit(starts, k + 1) or has_bit(starts, k + 2)))
      and not (has_bit(wide, k) and has_bit(starts, k + 3))
      and not (has_bit(widest, k) and has_bit(starts, k + 4))
  }

  claim size == 0 or has_bit(starts, 0) by bits
  claim every k in 0..64 {
    if has_bit(widest, k) {
      is_edge(size, starts, k + 5)
    } else if has_bit(wide, k) {
      is_edge(size, starts, k + 4)
    } else {
      not has_bit(starts, k) or is_edge(size, starts, k + 3)
    }
  }

  ends = ((starts & ~wide) <<% 3) | ((wide & ~widest) <<% 4) | (widest <<% 5)
  prove starts *% 0b00111 == starts | (starts <<% 1) | (starts <<% 2) by bits
  prove starts | (starts <<% 1) | (starts <<% 2) | (wide <<% 3) | (widest <<% 4)
    == (u64(1) << size) - 1 by bits
  prove starts >> 61 == 0 and wide >> 60 == 0 and widest >> 59 == 0 and starts >> size == 0 by bits
  prove ends | 1 == starts | (u64(1) << size) by bits
  prove every at in 0..64 {
    if has_bit(ends, at) { is_edge(size, starts, at) }
  } by bits
}

proof fn names_tile(
  text: [u8],
  size: Int,
  starts: u64,
  wide: u64,
  widest: u64,
  values: [u8; window_size],
) {
  require text.size >= window_size + 4, 0 <= size < window_size, digit(text[size]) >= 10
  require starts *% 0b00111 +% wide *% 0b01000 +% widest *% 0b10000 == (u64(1) << size) - 1
  require wide & ~starts == 0, widest & ~wide == 0
  require every k in 0..window_size {
    if has_bit(starts, k) {
      text[k] == ' ' and text[k + 1] == 'e' and text[k + 2] -% '1' < 9
    }
  }

  require every k in 0..window_size {
    if has_bit(wide, k) { digit(text[k + 3]) < 10 }
  }

  require every k in 0..window_size {
    if has_bit(widest, k) { text[k + 2] == '1' and digit(text[k + 4]) < 10 }
  }

  require every k in 0..window_size {
    values[k] == if has_bit(starts, k) { name_at(text, k) } else { 0 }
  }

  claim is_tiled(text, size, "e", values), is_sparse(values)

  name_masks_tile(size, starts, wide, widest)
  prove every k in 0..window_size { (values[k] != 0) == has_bit(starts, k) }

  prove every k in 0..window_size {
    if has_bit(starts, k) { is_tile(text, size, "e", values, k) }
  } by {
    name_is_spelled(text, k)
    end = k + if has_bit(widest, k) { 5 } else if has_bit(wide, k) { 4 } else { 3 }
    prove if has_bit(widest, k) { has_bit(wide, k) }
    prove " " + word_for("e", values[k]) == text[k..end]
  }
}

proof fn name_is_spelled(text: [u8], k: Int) {
  require text.size >= window_size + 4, 0 <= k < window_size, text[k + 2] -% '1' < 9

  spec number = name_at(text, k)
  claim number != 0
  claim if digit(text[k + 3]) >= 10 {
    decimal(number) == [text[k + 2]]
  } else if digit(text[k + 4]) >= 10 {
    decimal(number) == [text[k + 2], text[k + 3]]
  } else {
    decimal(number) == ['1', text[k + 3], text[k + 4]]
  }
}
