import math { tau }
import tangents { InputError, slot, thread_belt }
import ./drives { motor_drive, on }

const level_slot = slot(50, 0, 150, 0)

test "a belt with too little wrap is threaded as usual, and has no collisions" {
  plain = thread_belt(motor_drive)
  belt = thread_belt(on(motor_drive, level_slot).needing(1, 6).pulleys)
  expect belt.runs == plain.runs and belt.wraps == plain.wraps and belt.length() == plain.length()
  expect belt.collisions() == []
  expect belt.pulleys.map(pulley => pulley.least_wrap) == [0.0, 6.0]
}

test "a least wrap has to be from 0 to a full turn" {
  at = each(0, 1)
  for bad in [-0.1, 7.0, tau + 1e-15, F64.infinity(), F64.nan()] {
    setup = on(motor_drive, level_slot).needing(at, bad)
    expect thread_belt(setup.pulleys) fails :invalid_least_wrap(at)
    expect setup.fit(350) fails :invalid_least_wrap(at)
    expect setup.range() fails :invalid_least_wrap(at)
  }

  expect thread_belt(on(motor_drive, level_slot).needing(at, tau).pulleys).runs.size == 2
  expect "{InputError.invalid_least_wrap(1)}"
    == "pulley 1 has a least wrap that isn't from 0 to 2 pi radians"
}
