const steady: Stream = List.filled(watch_count, 10)

test "with no pond, the night's water goes over the dam" {
  day = run_day(steady, Thirst { most: 8 })
  expect day.map(it => it.used) == [0, 0, 0, 0, 0, 0, 8, 8, 8, 8, 8, 8]
  expect day.map(it => it.leaving()) == steady
}

test "a small pond fills just before dawn, and runs out before evening" {
  day = run_day(steady, Thirst { most: 20, storage: 25 })
  expect day.map(it => it.stored) == [0, 0, 0, 5, 15, 25, 15, 5, 0, 0, 0, 0]
  expect day.map(it => it.leaving()) == [10, 10, 10, 5, 0, 0, 20, 20, 15, 10, 10, 10]
}

test "a large pond keeps only what the wheel can use" {
  day = run_day(steady, Thirst { most: 12, storage: 500 })
  expect day.map(it => it.leaving()) == [10, 10, 10, 10, 8, 0, 12, 12, 12, 12, 12, 12]
}

test "water that's too little to turn the machines is spilled" {
  day = run_day(steady, Thirst { least: 15, most: 20, storage: 25 })
  expect day[night_watches..].map(it => it.used) == [20, 20, 15, 0, 0, 0]
  expect day[night_watches..].map(it => it.spilled) == [0, 0, 0, 10, 10, 10]
}

// The pond fills to 11 in the night, for a mill that needs 12 units to turn and can use 20.
fn leaving_by_day(arriving: List<Units>) -> List<Units> {
  night: List<Units> = List.filled(night_watches, 2)
  day = run_day(night + arriving, Thirst { least: 12, most: 20, storage: 11 })
  expect day[night_watches - 1].stored == 11
  day[night_watches..].map(it => it.leaving())
}

test "a pond waits for a watch in which it can help, and what's left goes in the last" {
  expect leaving_by_day([0, 20, 17, 20, 20, 20]) == [0, 20, 20, 20, 20, 28]
}

test "a pond that can't help later is drawn at once" {
  expect leaving_by_day([0, 20, 20, 20, 20, 20]) == [11, 20, 20, 20, 20, 20]
}

test "a pond waits only for water that it could make enough" {
  expect leaving_by_day([0, 0, 0, 0, 0, 0]) == [11, 0, 0, 0, 0, 0]
  expect leaving_by_day([0, 0, 0, 0, 0, 1]) == [0, 0, 0, 0, 0, 12]
  expect leaving_by_day([1, 0, 0, 0, 0, 9]) == [12, 0, 0, 0, 0, 9]

  // The 3 that are left after 8 am could make 9 enough, but not 8.
  expect leaving_by_day([0, 12, 5, 9, 20, 20]) == [0, 20, 5, 12, 20, 20]
  expect leaving_by_day([0, 12, 5, 8, 20, 20]) == [0, 20, 8, 8, 20, 20]
}
