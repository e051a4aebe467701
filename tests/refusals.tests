// What the package refuses, as a caller meets it.
import sim
import tasks
import tending { Tenths, Times }

const lathe = Times { load: 60, unload: 40, run: 500, walk: 20 }

type Field = load | unload | run | walk

fn lathe_with(field: Field, time: Int) -> Times {
  match field {
    :load => Times { ..lathe, load: time }
    :unload => Times { ..lathe, unload: time }
    :run => Times { ..lathe, run: time }
    :walk => Times { ..lathe, walk: time }
  }
}

test "building a Times from a negative number panics" {
  field = each(Field.all)
  time = each(-1, Int.min_value())

  sim.allow_panics(1)
  expect tasks.isolated(() => lathe_with(field, time)) fails tasks.StopReport { reason: :panic, .. }
}

test "any time from 0 to the largest Int makes a Times" {
  field = each(Field.all)
  time = each(0, Int.max_value())
  expect tasks.isolated(() => lathe_with(field, time)) succeeds
}

test "Tenths.of returns none for a negative number, and keeps any other" {
  expect Tenths.of(each(-1, Int.min_value())) is none

  time = each(0, 1, Int.max_value())
  expect Tenths.of(time) == time
}
