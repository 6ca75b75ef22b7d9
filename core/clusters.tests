test levels_starting_at {
  0, 5  => 5
  7, 5  => 1
  8, 5  => 2
  48, 5 => 3
  48, 2 => 2
  48, 0 => 0
}

test dividing_position {
  0, 2   => 1
  0, 16  => 8
  0, 17  => 16
  15, 32 => 16
  16, 32 => 24
  17, 23 => 20
}
