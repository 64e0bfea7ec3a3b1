// How the frames' layout survives a push, a pop and a dropped text.
part of frames

// Adding records leaves the lower ones as they were.
pub proof fn lower_records_stay(lower: [u8], records: [u8], depth: Int) {
  require lower.size == depth * frame_overhead, lower.size <= records.size
  require records[records.size - lower.size..] == lower
  claim every level in 0..depth {
    field_of(records, level, scene_field) == field_of(lower, level, scene_field)
      and field_of(records, level, slot_count_field) == field_of(lower, level, slot_count_field)
  }

  claim every level in 0..=depth { base_of(records, level) == base_of(lower, level) }
}

pub proof fn frame_is_added(
  lower_contents: [u8],
  lower_records: [u8],
  depth: Int,
  contents: [u8],
  records: [u8],
) {
  require are_frames(lower_contents, lower_records, depth), lower_contents.is_prefix_of(contents)
  require records.size >= frame_overhead, records[frame_overhead..] == lower_records
  require number_at(records, end_field) == contents.size, number_at(records, slot_count_field) > 0
  require is_frame(contents[lower_contents.size..], number_at(records, slot_count_field))
  claim are_frames(contents, records, depth + 1)

  lower_records_stay(lower_records, records, depth)
  prove base_of(records, depth + 1) == contents.size
  prove every level in 0..depth { has_frame(contents, records, level) } by {
    prove has_frame(lower_contents, lower_records, level)
    prove frame_at(contents, records, level) == frame_at(lower_contents, lower_records, level)
  }

  prove frame_at(contents, records, depth) == contents[lower_contents.size..]
  prove has_frame(contents, records, depth)
}

pub proof fn lower_frames_stay(contents: [u8], records: [u8], depth: Int, count: Int) {
  require are_frames(contents, records, depth), 0 <= count <= depth
  claim base_of(records, count) <= contents.size
  claim are_frames(
    contents[..base_of(records, count)],
    records[records.size - count * frame_overhead..],
    count,
  )

  prove base_of(records, count) <= contents.size

  lower_contents = contents[..base_of(records, count)]
  lower_records = records[records.size - count * frame_overhead..]
  lower_records_stay(lower_records, records, count)
  prove every level in 0..count { has_frame(lower_contents, lower_records, level) } by {
    prove has_frame(contents, records, level)
    prove frame_at(contents, records, level) == frame_at(lower_contents, lower_records, level)
  }
}

pub proof fn text_can_go(bytes: [u8], slot_count: Int) {
  require is_frame(bytes, slot_count), slot_count > 0
  claim start_of(bytes, slot_count - 1) <= bytes.size
  claim is_frame(bytes[..start_of(bytes, slot_count - 1)], slot_count)

  end = start_of(bytes, slot_count - 1)
  prove every slot in 0..slot_count { start_of(bytes[..end], slot) == start_of(bytes, slot) }
}
