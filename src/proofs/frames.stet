// How the frames' layout survives a push, a pop and a dropped text.
part of frames

// Adding records leaves the lower ones as they were.
pub proof fn lower_records_stay(lower: [u8], records: [u8], depth: Int) {
  require lower.size == depth * frame_overhead, lower.size <= records.size
  require records[records.size - lower.size..] == lower
  claim every level in 0..depth {
    field_of(records, level, scene_field) == field_of(lower, level, scene_field)
      and field_of(records, level, slot_count_field) == field_of(lower, level, slot_count_field)
  }

  claim every level in 0..=depth { base_of(records, level) == base_of(lower, level) }
}

pub proof fn frame_is_added(
  lower_contents: [u8],
  lower_records: [u8],
  depth: Int,
  contents: [u8],
  records: [u8],
) {
  require are_frames(lower_contents, lower_records, depth), lower_contents.is_prefix_of(contents)
  require records.size >= frame_overhead, records[frame_overhead..] == lower_records
  require number_at(records, end_field) == contents.size, number_at(records, slot_count_field) > 0
  require is_frame(contents[lower_contents.size..], number_at(records, slot_count_field))
  claim are_frames(contents, records, depth + 1)

  lower_records_stay(lower_records, records, depth)
  prove every level in 0..depth { has_frame(contents, records, level) }
}

pub proof fn lower_frames_stay(contents: [u8], records: [u8], depth: Int, count: Int) {
  require are_frames(contents, records, depth), 0 <= count <= depth
  claim base_of(records, count) <= contents.size
  claim are_frames(
    contents[..base_of(records, count)],
    records[records.size - count * frame_overhead..],
    count,
  )
}

pub proof fn text_can_go(bytes: [u8], slot_count: Int) {
  require is_frame(bytes, slot_count), slot_count > 0
  claim start_of(bytes, slot_count - 1) <= bytes.size
  claim is_frame(bytes[..start_of(bytes, slot_count - 1)], slot_count)
}
