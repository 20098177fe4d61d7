const plain = Step { lost: 0, is_conclusive: true, turn: none, slip: none }
const unsure = Step { ..plain, is_conclusive: false }

// A step of a paper that's due every day.
fn daily_step(before: Label, after: Label, room: Size) -> Step {
  read_step(before, after, room, room + 1)
}

fn numbers_off(numbers: Int) -> Slip { Slip { volumes: 0, numbers } }

test "unbroken numbers make a skipped date, and broken ones a lost issue" {
  expect daily_step(Label(1, 10), Label(1, 11), each(0, 1, 900)) == plain
  expect daily_step(Label(1, 10), Label(1, 13), each(2, 3)) == Step { ..plain, lost: 2 }
  expect daily_step(Label { volume: 1, number: 10, last: 11 }, Label(1, 12), 1) == plain
}

test "numbers that no day can hold are a slip" {
  expect daily_step(Label(1, 10), Label(1, 12), 0) == Step { ..unsure, slip: numbers_off(1) }
  expect daily_step(Label(1, 10), Label(1, 10), 0) == Step { ..unsure, slip: numbers_off(-1) }
  expect daily_step(Label(1, 1), Label(1, 1), 0) == Step { ..unsure, slip: numbers_off(-1) }
  expect daily_step(Label(1, 10), Label(1, 111), 1) == Step { ..unsure, slip: numbers_off(100) }
  expect daily_step(Label(1, 10), Label(1, 113), 100)
    == Step { ..unsure, lost: 100, slip: numbers_off(2) }
}

test "a new volume may restart the numbers or carry them on" {
  expect daily_step(Label(1, 310), Label(2, 1), 0) == Step { ..unsure, turn: :restart }
  expect daily_step(Label(1, 310), Label(2, 3), 4) == Step { ..unsure, lost: 2, turn: :restart }
  expect daily_step(Label(1, 20), Label(2, 100), 390) == Step { ..unsure, lost: 99, turn: :restart }
  expect daily_step(Label(1, 310), Label(2, 312), 1) == Step { ..plain, lost: 1, turn: :carry_on }
  expect daily_step(Label(1, 310), Label(2, 2), 0)
    == Step { ..unsure, turn: :restart, slip: numbers_off(1) }
}

test "a paper without volumes may restart its numbers" {
  restarted = Step { ..unsure, turn: :restart_in_volume }
  expect daily_step(Label(none, 310), Label(none, 1), 0) == restarted
  expect daily_step(Label(none, 20), Label(none, 100), 390) == Step { ..restarted, lost: 99 }
}

test "a volume can only be passed over if there was time for it" {
  expect daily_step(Label(1, 310), Label(3, 1), 310).slip is none
  expect daily_step(Label(1, 310), Label(3, 1), 0).slip == Slip { volumes: 1, numbers: 0 }
  expect daily_step(Label(3, 10), Label(2, 11), 0).slip == Slip { volumes: -1, numbers: 0 }
}
