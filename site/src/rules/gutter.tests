test "a gutter overflows only once it's full" {
  var gutter = Gutter(10)
  gutter.tick(10)
  expect gutter.water == 10 and gutter.overflowed == 0
  gutter.tick(3)
  expect gutter.water == 10 and gutter.overflowed == 3
}
