// A negative time, takt, crew or beat panics, and a caller can test for one first.
import sim
import tasks
import tending { Tenths, Times }
import ./helpers { lathe, most, plan, to_takt, with_crew }

fn expect_panic<T: Owned + Copy, E: Owned + Copy>(call: fn() -> T fails E) {
  sim.allow_panics(1)
  expect tasks.isolated(() => call()) fails tasks.StopReport { reason: :panic, .. }
}

type Field = load | unload | run | walk

fn lathe_with(field: Field, time: Int) -> Times {
  match field {
    :load => Times { ..lathe, load: time }
    :unload => Times { ..lathe, unload: time }
    :run => Times { ..lathe, run: time }
    :walk => Times { ..lathe, walk: time }
  }
}

test "building a Times from a negative number panics" {
  field = each(Field.all)
  time = each(-1, Int.min_value())
  expect_panic(() => lathe_with(field, time))
}

test "any time from 0 to the largest Int makes a Times" {
  field = each(Field.all)
  time = each(0, most)
  expect tasks.isolated(() => lathe_with(field, time)) succeeds
}

test "Tenths.of returns none for a negative number, and keeps any other" {
  expect Tenths.of(each(-1, Int.min_value())) is none

  time = each(0, 1, most)
  expect Tenths.of(time) == time
}

test "a negative takt panics, even with no machines" {
  machines = List.filled(each(0, 1), lathe)
  takt = each(-1, Int.min_value())
  expect_panic(() => to_takt(machines, takt))
}

test "a negative crew panics, even with no machines" {
  machines = List.filled(each(0, 1), lathe)
  crew = each(-1, Int.min_value())
  expect_panic(() => with_crew(machines, crew))
}

data NoRouting {}

fn find_nothing(_machine: Int) -> Times { fail NoRouting {} }

test "a negative takt or crew panics before a lookup can fail" {
  negative = each(-1, Int.min_value())
  expect_panic(() => tending.staff_to_takt([7], negative, find_nothing))
  expect_panic(() => tending.staff_with_crew([7], negative, find_nothing))
}

test "Crew.of returns none for a negative number, and keeps any other" {
  expect tending.Crew.of(each(-1, Int.min_value())) is none

  crew = each(0, 1, most)
  expect tending.Crew.of(crew) == crew
}

test "a negative beat panics for a plan, even of no machines" {
  cycle = plan(List.filled(each(0, 1), lathe))
  beat = each(-1, Int.min_value())
  expect_panic(() => cycle.at_beat(beat))
}

test "a negative beat panics for a staffing, even of no machines" {
  staffing = with_crew(List.filled(each(0, 1), lathe), 1)
  beat = each(-1, Int.min_value())
  expect_panic(() => staffing.at_beat(beat))
}
