import ./bike_helpers { step_for }
import ./wheel { full_lacing }

// A different lacing for each number.
fn numbered(number: Int) -> Lacing {
  var lacing = full_lacing
  for bit in 0..16 { lacing[bit] = (number >> bit) % 2 == 0 }
  lacing
}

test "the latest 100 changes are taken back in turn, and no more" {
  count = each(0, 1, 99, 100, 101, 250)
  var changes = Changes()
  for number in 0..count {
    changes.record(
      Change { side: :back, before: numbered(number), pace_change: none },
      numbered(number + 1),
    )
  }

  for number in reverse max(count - 100, 0)..count {
    expect changes.take_latest()?.before == numbered(number)
  }

  expect changes.take_latest() is none
}

test "a press that changes no spoke isn't kept, and doesn't push an old change out" {
  var changes = Changes()
  for number in 0..each(0, 100) {
    changes.record(
      Change { side: :back, before: numbered(number), pace_change: none },
      numbered(number + 1),
    )
  }

  kept = changes.list
  pace_change = PaceChange { before: 0, after: step_for(8) }
  changes.record(Change { side: :back, before: numbered(100), pace_change }, numbered(100))
  expect changes.list == kept
}

test "only a pace that's still the pattern's goes back, even to off" {
  pattern = Change {
    side: :back,
    before: full_lacing,
    pace_change: PaceChange { before: 0, after: step_for(8) },
  }

  expect pattern.pace_to_restore(step_for(8)) == 0
  expect pattern.pace_to_restore(step_for(each(0, 6, 10))) is none
  expect Change { side: :back, before: full_lacing, pace_change: none }.pace_to_restore(step_for(8))
    is none
}
