// Keeps track of long runs of taken names that only differ in the number at their end, so that the
// search for a fallback can jump over them.
part numbers/entries

import ./edits { Edits }

// All the keys that are this prefix and then just so many digits.
pub data Block { prefix: Text, digits: Int }

// The blocks whose keys are all taken.
pub type FullBlocks = Map<Block, ()>

// Call this once the key has been added to `taken`.
pub fn fill(edit full: FullBlocks, key: Str, taken: Map<Text, Text>, edit log: Edits<Block, ()>) {
  claim identical(log.origin(full), (old log).origin(old full))
  claim identical(full.entry_list(), filled((old full).entry_list(), key, taken.entry_list(), 1))

  for digits in 1..final_digits(key) + 1 {
    invariant identical(
      filled(full.entry_list(), key, taken.entry_list(), digits),
      filled((old full).entry_list(), key, taken.entry_list(), 1),
    )

    if not is_full(full, key, digits, taken) { return }
    log.add(edit full, block_of(key, digits), ())
  }
}

// Returns true if all ten parts of the key's block of so many digits are taken.
fn is_full(full: FullBlocks, key: Str, digits: Int, taken: Map<Text, Text>) -> Bool {
  proved require 1 <= digits <= final_digits(key)
  claim result == has_parts(full.entry_list(), key, digits, taken.entry_list())

  // Numbers tend to be taken from the lowest, so this usually stops at the first.
  for digit in reverse 0..10 {
    part = part_of(key, digits, digit)
    if not (if digits == 1 { taken.has(part.prefix) } else { full.has(part) }) { return false }
  }

  true
}

// Call this when the key is no longer taken.
pub fn free(edit full: FullBlocks, key: Str, edit log: Edits<Block, ()>) {
  claim identical(log.origin(full), (old log).origin(old full))
  claim identical(full.entry_list(), freed((old full).entry_list(), key, 1))

  for digits in 1..final_digits(key) + 1 {
    invariant identical(
      freed(full.entry_list(), key, digits),
      freed((old full).entry_list(), key, 1),
    )

    block = block_of(key, digits)
    if not full.has(block) { return }
    log.remove(edit full, block)
  }
}

// Returns the lowest number, starting at `from`, that isn't taken when it follows the stem.
pub fn first_free(full: FullBlocks, stem: Str, from: Int, taken: Map<Text, Text>) -> Int {
  claim result >= from
    and first_free_in(full.entry_list(), stem, from, taken.entry_list()) == result

  var number = from
  loop {
    key = key_of(stem, number)
    if not taken.has(key) { return number }
    number += 10.pow(largest_block(full, key))
  }
}

// Returns the digits of the largest full block that starts at this key, or 0 if none does.
fn largest_block(full: FullBlocks, key: Str) -> Int {
  claim result == largest_block_in(full.entry_list(), key, final_zeros(key))

  var digits = final_zeros(key)
  while digits > 0 and not full.has(block_of(key, digits)) {
    invariant 0 <= digits <= key.size
      and largest_block_in(full.entry_list(), key, digits)
        == largest_block_in(full.entry_list(), key, final_zeros(key))

    digits -= 1
  }

  digits
}

fn key_of(stem: Str, number: Int) -> Text { "{stem}{number}" }

// The block of so many digits that the key is in.
fn block_of(key: Str, digits: Int) -> Block {
  Block { prefix: key.first_bytes(key.size - digits), digits }
}

// The tenth of that block that goes on with this digit.
fn part_of(key: Str, digits: Int, digit: Int) -> Block {
  prefix = key.first_bytes(key.size - digits)
  Block { prefix: "{prefix}{digit}", digits: digits - 1 }
}

fn final_digits(key: Str) -> Int { final_run(key, byte => byte.is_digit()) }

fn final_zeros(key: Str) -> Int { final_run(key, byte => byte == '0') }

// Returns how many bytes at the end of the key pass the test.
fn final_run(key: Str, test_byte: fn(u8) -> Bool) -> Int {
  key.size - 1 - (key.bytes.find_last_where(byte => not test_byte(byte)) else -1)
}
