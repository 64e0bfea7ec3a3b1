// What the packer and the player have to agree on. FORMAT.md describes the whole format.
import ./buckets

pub const magic = "BSC1"
pub const checksum_at = 4
pub const scene_count_at = 8
pub const memory_at = 12
pub const index_width_at = 16
pub const header_size = 17

// Sizes and positions have 32 bits, which have to cover a script's prefaces as well.
pub const max_script_bytes = 1 << 30
pub const max_memory = (1 << 32) - 1

// The player's bookkeeping, in bytes.
pub const frame_overhead = 12
pub const entry_overhead = 4

// A scene's text is entry 0 of its frame, and its phrases count from 1.
pub const text_entry = 0

// The tokens below these are bytes.
pub const whole_token = 256
pub const first_part_token = 257

pub table Alphabet | symbol_count: Int {
  token            | first_part_token + buckets.count
  whole_level      | 2 * buckets.count
  whole_entry      | buckets.count
  part_level       | 2 * buckets.count
  part_entry       | buckets.count
  parent           | buckets.count
  choice_count     | buckets.count
  choice           | buckets.count
  phrase_count     | buckets.count
  phrase_size      | buckets.count
  text_size        | buckets.count
  name_size        | buckets.count
  name_byte        | 256
}

pub fn offset_bits(source_size: Int, length: Int) -> Int { u64(source_size - length).bit_width() }
