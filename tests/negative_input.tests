// A negative time, takt, crew or beat panics, and a caller can test for one first.
import sim
import tasks
import tending { Tenths, Times }
import ./helpers { lathe, most, plan, to_takt, with_crew }

type Field = load | unload | run | walk

fn lathe_with(field: Field, time: Int) -> Times {
  match field {
    :load => Times { ..lathe, load: time }
    :unload => Times { ..lathe, unload: time }
    :run => Times { ..lathe, run: time }
    :walk => Times { ..lathe, walk: time }
  }
}

test "building a Times from a negative number panics" {
  field = each(Field.all)
  time = each(-1, Int.min_value())

  sim.allow_panics(1)
  expect tasks.isolated(() => lathe_with(field, time)) fails tasks.StopReport { reason: :panic, .. }
}

test "any time from 0 to the largest Int makes a Times" {
  field = each(Field.all)
  time = each(0, most)
  expect tasks.isolated(() => lathe_with(field, time)) succeeds
}

test "Tenths.of returns none for a negative number, and keeps any other" {
  expect Tenths.of(each(-1, Int.min_value())) is none

  time = each(0, 1, most)
  expect Tenths.of(time) == time
}

test "a negative takt panics, even with no machines" {
  machines = List.filled(each(0, 1), lathe)
  takt = each(-1, Int.min_value())

  sim.allow_panics(1)
  expect tasks.isolated(() => to_takt(machines, takt)) fails tasks.StopReport { reason: :panic, .. }
}

test "a negative crew panics, even with no machines" {
  machines = List.filled(each(0, 1), lathe)
  crew = each(-1, Int.min_value())

  sim.allow_panics(1)
  expect tasks.isolated(() => with_crew(machines, crew)) fails tasks.StopReport {
    reason: :panic,
    ..,
  }
}

test "Crew.of returns none for a negative number, and keeps any other" {
  expect tending.Crew.of(each(-1, Int.min_value())) is none

  crew = each(0, 1, most)
  expect tending.Crew.of(crew) == crew
}

test "a negative beat panics for a plan, even of no machines" {
  cycle = plan(List.filled(each(0, 1), lathe))
  beat = each(-1, Int.min_value())

  sim.allow_panics(1)
  expect tasks.isolated(() => cycle.at_beat(beat)) fails tasks.StopReport { reason: :panic, .. }
}

test "a negative beat panics for a staffing, even of no machines" {
  staffing = with_crew(List.filled(each(0, 1), lathe), 1)
  beat = each(-1, Int.min_value())

  sim.allow_panics(1)
  expect tasks.isolated(() => staffing.at_beat(beat)) fails tasks.StopReport { reason: :panic, .. }
}
