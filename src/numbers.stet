// Keeps track of long runs of taken names that only differ in the number at their end, so that the
// search for a fallback can jump over them.
import ./edits { Edits }

// All the keys that are this prefix and then just so many digits.
pub data Block { prefix: Text, digits: Int }

// The blocks whose keys are all taken.
pub type FullBlocks = Map<Block, ()>

// Call this once the key has been added to `taken`.
pub fn fill(edit full: FullBlocks, key: Str, taken: Map<Text, Text>, edit log: Edits<Block, ()>) {
  claim identical(log.origin(full), (old log).origin(old full))

  for digits in 1..=final_run(key, byte => byte.is_digit()) {
    prefix = key[..key.size - digits]

    // Numbers tend to be taken from the lowest, so this usually stops at the first.
    for digit in reverse 0..10 {
      part = Block { prefix: "{prefix}{digit}", digits: digits - 1 }
      if not (if digits == 1 { taken.has(part.prefix) } else { full.has(part) }) { return }
    }

    log.add(edit full, Block { prefix, digits }, ())
  }
}

// Call this when the key is no longer taken.
pub fn free(edit full: FullBlocks, key: Str, edit log: Edits<Block, ()>) {
  claim identical(log.origin(full), (old log).origin(old full))

  for digits in 1..=final_run(key, byte => byte.is_digit()) {
    block = Block { prefix: key[..key.size - digits], digits }
    if not full.has(block) { return }
    log.remove(edit full, block)
  }
}

// Returns the lowest number, starting at `from`, that isn't taken when it follows the stem.
pub fn first_free(full: FullBlocks, stem: Str, from: Int, taken: Map<Text, Text>) -> Int {
  var number = from
  loop {
    key = "{stem}{number}"
    if not taken.has(key) { return number }

    // Jump over the largest full block that starts here.
    var digits = final_run(key, byte => byte == '0')
    while digits > 0 and not full.has(Block { prefix: key[..key.size - digits], digits }) {
      digits -= 1
    }

    number += 10.pow(digits)
  }
}

// Returns how many bytes at the end of the key pass the test.
fn final_run(key: Str, test_byte: fn(u8) -> Bool) -> Int {
  key.size - 1 - (key.bytes.find_last_where(byte => not test_byte(byte)) else -1)
}
