test "the last position is refused" {
  expect to_id(0xffff_fffe) == 0xffff_fffe
  expect to_id(0xffff_ffff) fails TooLarge {}
  expect "{TooLarge {}}" == "the index would need 2^32 or more reserves, vertices or cells"
}

test "a span is packed unless it's too long or starts too late" {
  expect pack(0x1ff_ffff, 62) == 0x7fff_fffe
  expect pack(0x200_0000, 1) is none
  expect pack(0, 63) is none
}
