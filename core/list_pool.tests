test "a list is stored the first time that it's added, and found after that" {
  var pool = ListPool<u32>.new()
  expect pool.add([1, 2, 0]) == 0 and pool.add([1, 0]) == 3 and pool.add([2, 1, 0]) == 5
  expect pool.add([1, 0]) == 3 and pool.add([1, 2, 0]) == 0
  expect pool.finish() == [1, 2, 0, 1, 0, 2, 1, 0]
}
