// What each function of this module does, in terms of its maps' entries alone. That shows that no
// result depends on a hash table. Only proofs use this part.
part of numbers

pub spec fn filled(
  full: [MapEntry<Block, ()>],
  key: Text,
  taken: [MapEntry<Text, Text>],
  digits: Int,
) -> [MapEntry<Block, ()>] {
  opaque

  decreases final_digits(key) + 1 - digits

  if digits < 1 or digits > final_digits(key) or not has_parts(full, key, digits, taken) {
    return full
  }

  filled(map_with_entry(full, block_of(key, digits), ()), key, taken, digits + 1)
}

spec fn has_parts(
  full: [MapEntry<Block, ()>],
  key: Text,
  digits: Int,
  taken: [MapEntry<Text, Text>],
) -> Bool {
  require 1 <= digits <= final_digits(key)

  every digit in 0..10 {
    part = part_of(key, digits, digit)
    if digits == 1 { map_index(taken, part.prefix) >= 0 } else { map_index(full, part) >= 0 }
  }
}

pub spec fn freed(full: [MapEntry<Block, ()>], key: Text, digits: Int) -> [MapEntry<Block, ()>] {
  opaque

  decreases final_digits(key) + 1 - digits

  if digits < 1 or digits > final_digits(key) or map_index(full, block_of(key, digits)) < 0 {
    return full
  }

  freed(map_without_key(full, block_of(key, digits)), key, digits + 1)
}

// It's none if the search would overflow.
pub spec fn first_free_in(
  full: [MapEntry<Block, ()>],
  stem: Text,
  from: Int,
  taken: [MapEntry<Text, Text>],
) -> Int? {
  opaque

  decreases Int.max_value() - from

  if from < Int.min_value() or from > Int.max_value() { return none }
  key = key_of(stem, from)
  if map_index(taken, key) < 0 { return from }
  next = from + 10.power(largest_block_in(full, key, final_zeros(key)))
  if from < next <= Int.max_value() { first_free_in(full, stem, next, taken) } else { none }
}

spec fn largest_block_in(full: [MapEntry<Block, ()>], key: Text, digits: Int) -> Int {
  claim result >= 0
  decreases digits

  if digits <= 0 or digits > key.size { return 0 }
  if map_index(full, block_of(key, digits)) >= 0 {
    digits
  } else {
    largest_block_in(full, key, digits - 1)
  }
}
