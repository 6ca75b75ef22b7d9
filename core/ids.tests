test "the last position is refused, since its number marks the end of a list" {
  expect to_id(0xffff_fffe) == 0xffff_fffe
  expect to_id(0xffff_ffff) fails TooLarge {}
  expect "{TooLarge {}}" == "the index would need 2^32 or more reserves, vertices or cells"
}

test "a span is packed unless it's too long or starts too late" {
  expect Span { start: 0x1ff_ffff, count: 62 }.packed() == 0x7fff_fffe
  expect Span { start: 0x200_0000, count: 1 }.packed() is none
  expect Span { start: 0, count: 63 }.packed() is none
}
