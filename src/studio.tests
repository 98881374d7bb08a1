test "time goes on from where it was, and keeps to the millisecond through a long day" {
  _ = Timer.sleep(1h)
  studio = Studio.resume(5_000)
  expect studio.now() == 5_000
  _ = Timer.sleep(1ms)
  expect studio.now() == 5_001
  _ = Timer.sleep(10h)
  expect studio.now() == 36_005_001
}
