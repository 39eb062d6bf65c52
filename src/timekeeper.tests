test "the time runs on from a later one that was heard" {
  var keeper = Timekeeper()
  expect keeper.catch_up(100, timer: 7000) == 100
  expect keeper.catch_up(5000, timer: 7010) == 5000
  expect keeper.catch_up(130, timer: 7030) == 5020
}

test "no time is lost or gained when a fast clock is put right, and then is fast again" {
  var keeper = Timekeeper()
  expect keeper.catch_up(5000, timer: 0) == 5000
  expect keeper.catch_up(90, timer: 90) == 5090
  expect keeper.catch_up(5100, timer: 100) == 5100
}

test "a slow clock that has caught up isn't fast once it's put right" {
  var keeper = Timekeeper()
  expect keeper.catch_up(-5000, timer: 0) == -5000
  expect keeper.catch_up(10, timer: 20) == 10
  expect keeper.catch_up(30, timer: 30) == 30
}
