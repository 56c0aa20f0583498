// Hashes a record by following equality's checks. It mixes in just what each check compares, so
// equal records hash alike, and the general steps have no plan for hashing that could disagree.

import ./control { CountedRepeat, Repeat }
import ./equality { Checks, MaskedWord, Step, weight }
import ./length { Length }
import ./mixing { mix, salt }
import ./model { Pair }
import ./padded
import ./proofs/limits { max_slice_size }
import ./text
import ./words

part proofs/hashing

const lane_count = 4
const block_size = 8 * lane_count

// What mix_checks returns.
pub spec fn hash(state: u64, checks: Checks, record: [u8], base: Int) -> u64 {
  mixed = words_hash(state, checks.words, record, base)
  steps_hash(mixed, checks.steps, checks.steps.size, record, base)
}

internal inline fn mix_checks(first_state: u64, checks: Checks, record: [u8], base: Size) -> u64 {
  proved require checks.fit(record.size - base)
  claim result == hash(first_state, checks, record, base)
  decreases (weight(checks.steps), 1)

  var state = first_state
  for done, word in checks.words {
    invariant state == words_hash(first_state, checks.words[..done], record, base)

    state = mix(state, words.load(record, base + word.offset) & word.mask)
  }

  if checks.steps.is_empty() { state } else { mix_steps(state, checks.steps, record, base) }
}

fn mix_steps(first_state: u64, steps: [Step], record: [u8], base: Size) -> u64 {
  proved require equality.steps_fit(steps, record.size - base)
  claim result == steps_hash(first_state, steps, steps.size, record, base)
  decreases (weight(steps), 0)

  var state = first_state
  for done, step in steps {
    invariant state == steps_hash(first_state, steps, done, record, base)

    prove step.fits(record.size - base)
    spec before = state
    state = match step {
      :range(span) => mix_range(state, record[base + span.offset..base + span.end()])
      :scalar(number) => mix(state, number.read_key(record, base))
      :text(span) => text.mix(state, record, base + span.offset, base + span.end())
      :padded_text(span) => mix_padded(state, record, base + span.offset, base + span.end())
      :repeat(repeat) => mix_elements(state, repeat, repeat.span.size, record, base)
      :branch(branch) => mix_checks(state, branch.select(record, base), record, base)
      :counted(counted) => mix_counted(state, counted, record, base)
      :dense_counted(length, slots) => mix_live_bytes(state, length, slots, record, base)
    }

    // Without this step, the proof takes a long search.
    prove state == step_hash(before, step, record, base) by { cases step }
  }

  state
}

// The length goes in too, or an empty text could change places with its neighbor.
fn mix_padded(state: u64, record: [u8], start: Size, end: Size) -> u64 {
  proved require start <= end <= record.size
  claim result == padded_hash(state, record, start, end)

  name = record[start..padded.trimmed_end(record, start, end)]
  mix_bytes(mix_length(state, name.size), name)
}

fn mix_counted(first_state: u64, counted: CountedRepeat<Checks>, record: [u8], base: Size) -> u64 {
  proved require Step.counted(counted).fits(record.size - base)
  claim result == step_hash(first_state, :counted(counted), record, base)
  decreases (Step.counted(counted).weight() - 1, 3)

  length = counted.length.read(record, base)
  state = mix_length(first_state, length)
  slots = counted.slots else return state
  mix_elements(state, slots, slots.prefix_size(counted.length.live(length)), record, base)
}

fn mix_live_bytes(
  state: u64,
  length: Length,
  slots: Repeat<Checks>,
  record: [u8],
  base: Size,
) -> u64 {
  proved require Step.dense_counted(length, slots).fits(record.size - base)
  claim result == step_hash(state, :dense_counted(length, slots), record, base)

  found = length.read(record, base)
  start = base + slots.span.offset
  mix_bytes(mix_length(state, found), record[start..start + slots.prefix_size(length.live(found))])
}

// A count has 64 bits at most, so the low bits of its lengths tell them all apart.
inline fn mix_length(state: u64, length: i128) -> u64 { mix(state, u64.wrap(length)) }

// Mixes in the elements in the array's first `size` bytes.
inline fn mix_elements(
  first_state: u64,
  repeat: Repeat<Checks>,
  size: Size,
  record: [u8],
  base: Size,
) -> u64 {
  spec first = base + repeat.span.offset
  spec count = size / repeat.stride
  proved require repeat.fits(record.size - base), repeat.body.fit(repeat.stride)
  proved require repeat.has_prefix(size)
  claim result == elements_hash(first_state, repeat.body, repeat.stride, count, record, first)
  decreases (weight(repeat.body.steps), 2)

  var state = first_state, element = base + repeat.span.offset
  spec var done = 0
  end = element + size
  while element < end {
    invariant 0 <= done <= count, element == first + done * repeat.stride

    proof equality.more_room_is_enough(repeat.body, repeat.stride, record.size - element)
    state = mix_checks(state, repeat.body, record, element)
    element += repeat.stride
    spec done += 1
  }

  state
}

inline fn mix_bytes(first_state: u64, bytes: [u8]) -> u64 {
  claim never panics

  if bytes.size >= block_size { return mix_range(first_state, bytes) }
  var state = first_state
  for at in 0..bytes.size by 8 { state = mix(state, words.load(bytes, at)) }
  state
}

// Mixes several lanes side by side, so that each product doesn't wait for the one before.
fn mix_range(first_state: u64, bytes: [u8]) -> u64 {
  require bytes.size >= block_size
  claim never panics

  var lanes = [first_state; lane_count]
  last = bytes.size - block_size
  for at in 0..last by block_size { mix_block(edit lanes, bytes[at..at + block_size]) }

  // The last block may overlap the one before. A range's size is fixed, or else has been mixed in
  // already, so that confuses nothing.
  mix_block(edit lanes, bytes[last..])

  var state = salt
  for lane in lanes { state = mix(state, lane) }
  state
}

inline fn mix_block(edit lanes: [u64; lane_count], block: [u8]) {
  require block.size == block_size

  for k in 0..lane_count { lanes[k] = mix(lanes[k], block.load_le64(8 * k)) }
}
