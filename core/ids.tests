test "the last position is refused, since its number marks the end of a list" {
  expect to_id(0xffff_fffe) == 0xffff_fffe
  expect to_id(0xffff_ffff) fails TooLarge {}
  expect "{TooLarge {}}" == "the index would need 2^32 or more reserves, vertices or cells"
}
