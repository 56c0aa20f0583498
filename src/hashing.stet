// Hashes a record by following equality's checks. It mixes in just what each check compares, so
// equal records hash alike, and the general steps have no plan for hashing that could disagree.

import ./equality { Checks, Step }
import ./mixing { mix, salt }
import ./text
import ./words

const lane_count = 4
const block_size = 8 * lane_count

pub inline fn mix_checks(start: u64, checks: Checks, record: [u8], base: Size) -> u64 {
  var state = start
  for word in checks.words {
    state = mix(state, words.load(record, base + word.offset) & word.mask)
  }

  if checks.steps.is_empty() { state } else { mix_steps(state, checks.steps, record, base) }
}

fn mix_steps(start: u64, steps: [Step], record: [u8], base: Size) -> u64 {
  var state = start
  for step in steps {
    match step {
      :range(span) => state = mix_range(state, record[base + span.offset..base + span.end()])
      :scalar(number) => state = mix(state, number.read_key(record, base))
      :text(span) => state = text.mix(state, record, base + span.offset, base + span.end())
      :repeat(repeat) => {
        for element in base + repeat.span.offset..base + repeat.span.end() by repeat.stride {
          state = mix_checks(state, repeat.body, record, element)
        }
      }
      :branch(branch) => state = mix_checks(state, branch.select(record, base), record, base)
    }
  }

  state
}

// Mixes several lanes side by side, so that each product doesn't wait for the one before.
fn mix_range(start: u64, bytes: [u8]) -> u64 {
  require bytes.size >= block_size

  var lanes = [start; lane_count]
  last = bytes.size - block_size
  for at in 0..last by block_size { mix_block(edit lanes, bytes[at..at + block_size]) }

  // The last block may overlap the one before. A range's size is fixed, so that confuses nothing.
  mix_block(edit lanes, bytes[last..])

  var state = salt
  for lane in lanes { state = mix(state, lane) }
  state
}

inline fn mix_block(edit lanes: [u64; lane_count], block: [u8]) {
  require block.size == block_size

  for k in 0..lane_count { lanes[k] = mix(lanes[k], block.load_le64(8 * k)) }
}
