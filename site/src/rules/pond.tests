const steady: Stream = List.filled(watch_count, 10)

test "with no pond, the night's water goes over the dam" {
  day = run_day(steady, Thirst { most: 8 })
  expect day.map(it => it.used) == [0, 0, 0, 0, 0, 0, 8, 8, 8, 8, 8, 8]
  expect day.map(it => it.leaving()) == steady
}

test "a small pond fills just before dawn, and runs out before evening" {
  day = run_day(steady, Thirst { most: 20, storage: 25 })
  expect day.map(it => it.stored) == [0, 0, 0, 5, 15, 25, 15, 5, 0, 0, 0, 0]
  expect day.map(it => it.leaving()) == [10, 10, 10, 5, 0, 0, 20, 20, 15, 10, 10, 10]
}

test "a large pond keeps only what the wheel can use" {
  day = run_day(steady, Thirst { most: 12, storage: 500 })
  expect day.map(it => it.leaving()) == [10, 10, 10, 10, 8, 0, 12, 12, 12, 12, 12, 12]
}

test "water that's too little to turn the machines is spilled" {
  day = run_day(steady, Thirst { least: 15, most: 20, storage: 25 })
  expect day[night_watches..].map(it => it.used) == [20, 20, 15, 0, 0, 0]
  expect day[night_watches..].map(it => it.spilled) == [0, 0, 0, 10, 10, 10]
}
