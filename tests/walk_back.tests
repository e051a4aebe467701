// The walk from the group's last machine back to its first, as a planner meets it.
import tending { Times }
import ./helpers { Figures, drill, figures, lathe, lathes, most, plan }

test "a group partway round a ring leaves time for the walk back" {
  // Five would take 500 of work, 80 to walk out and 80 to walk back.
  expect figures(plan([lathe; 9])) == Figures(600, [0, 0, 0, 0], 80)
}

test "a long walk to a machine outside the group doesn't shrink the group" {
  expect figures(plan(lathes([20, 600, 620]))) == Figures(600, [0, 0], 360)
}

test "in a line, the tender retraces its steps" {
  expect figures(plan(lathes([20, 20, 20, 20, 80]))) == Figures(600, [0, 0, 0, 0], 80)
  expect figures(plan(lathes([20, 20, 20, 20, 20, 20, 20, 20, 160])))
    == Figures(600, [0, 0, 0, 0], 80)
}

test "round a whole ring, the last machine's walk is the way back" {
  expect figures(plan([lathe; 5])) == Figures(600, [0, 0, 0, 0, 0], 0)
  expect figures(plan([drill, lathe])) == Figures(600, [300, 0], 395)
}

test "the tender goes onward past a machine outside the group, if that's shorter" {
  expect figures(plan([Times { ..lathe, run: 520 }; 6])) == Figures(620, [0, 0, 0, 0, 0], 0)
}

test "a single machine has no way out, and so no way back" {
  expect figures(plan(lathes([9000]))) == Figures(600, [0], 500)
}

test "a slow machine at the end of a long route brings in all those before it" {
  drills = List.filled(100, drill)
  expect figures(plan(drills)) == Figures(300, [0, 0, 0], 10)
  expect figures(plan(drills + [Times { ..lathe, run: 35_900 }]))
    == Figures(36_000, List.filled(100, 35_700) + [0], 27_380)
}

test "walks that are too long to add up in an Int don't fail a plan" {
  expect figures(plan(lathes([20, most, most]))) == Figures(600, [0, 0], 360)
  expect figures(plan(lathes([20] + List.filled(999_999, most)))) == Figures(600, [0, 0], 360)
}
