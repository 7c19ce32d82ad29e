fn in_order(channels: [u8]) -> List<Size> {
  var sorted = channels.map(channel => Size(channel % 16)).sorted()
  sorted.dedup()
  sorted
}

test "merged channels are in order, with no repeats" (one: List<u8>, other: List<u8>) {
  expect merged(in_order(one), in_order(other)) == in_order(one + other)
}
