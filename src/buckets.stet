// A number is written as a Huffman word for its bucket, and then plain bits that pick it out from
// the bucket. The numbers below 8 have a bucket each, and each later power of two has four.

must not panic

pub const count = 124

pub type Number = Int where 0 <= it < 1 << 32
pub type Bucket = Int where 0 <= it < count

pub fn of(number: Number) -> Bucket {
  // The bucket's plain bits are always enough to get the number back.
  claim start(result) <= number < start(result) + (1 << extra_bits(result)) by {
    cases u64(number).bit_width()
  }

  shift = max(u64(number).bit_width() - 3, 0)
  4 * shift + (number >> shift)
}

pub fn extra_bits(bucket: Bucket) -> Int { max(bucket / 4 - 1, 0) }

pub fn start(bucket: Bucket) -> Int {
  shift = extra_bits(bucket)
  (bucket - 4 * shift) << shift
}

expect [0, 7, 8, 9, 10, 16, (1 << 32) - 1].map(n => of(n)) == [0, 7, 8, 8, 9, 12, count - 1]

test "the buckets follow one another with no gaps" {
  for bucket in 1..count {
    expect start(bucket) == start(bucket - 1) + (1 << extra_bits(bucket - 1))
  }
}
