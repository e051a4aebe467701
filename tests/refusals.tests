// What the package refuses, as a caller meets it.
import sim
import tasks
import tending { CycleTooLong, Tenths, Times }
import ./helpers { Figures, figures, lathe, longest, most, plan, to_takt, with_crew }

type Field = load | unload | run | walk

fn lathe_with(field: Field, time: Int) -> Times {
  match field {
    :load => Times { ..lathe, load: time }
    :unload => Times { ..lathe, unload: time }
    :run => Times { ..lathe, run: time }
    :walk => Times { ..lathe, walk: time }
  }
}

test "building a Times from a negative number panics" {
  field = each(Field.all)
  time = each(-1, Int.min_value())

  sim.allow_panics(1)
  expect tasks.isolated(() => lathe_with(field, time)) fails tasks.StopReport { reason: :panic, .. }
}

test "any time from 0 to the largest Int makes a Times" {
  field = each(Field.all)
  time = each(0, most)
  expect tasks.isolated(() => lathe_with(field, time)) succeeds
}

test "Tenths.of returns none for a negative number, and keeps any other" {
  expect Tenths.of(each(-1, Int.min_value())) is none

  time = each(0, 1, most)
  expect Tenths.of(time) == time
}

test "a cycle of the largest Int is planned exactly" {
  expect figures(plan([lathe, longest])) == Figures(most, [most - 600, 0], most - 122)
}

test "a cycle of one tenth more fails, and isn't cut down to a smaller group" {
  too_long = each(
    Times { ..longest, load: 2 },
    Times { ..longest, unload: 2 },
    Times { ..longest, run: longest.run + 1 },
  )

  expect plan([too_long]) fails CycleTooLong {}
  expect plan([lathe, too_long]) fails CycleTooLong {}
}

data NoRouting { machine: Text }

// What a planning tool would tell its user.
fn report(machines: [Str]) -> Text {
  routing = Map<Text, Times>.of_pairs([("lathe", lathe), ("kiln", Times { ..longest, load: 2 })])
  cycle = tending.plan(machines, machine => routing.get(machine)
      else fail NoRouting { machine }) catch e {
    return match e {
      NoRouting(missing) => "no routing for {missing.machine}"
      CycleTooLong(problem) => "{problem}"
    }
  }

  "a cycle of {cycle.time}"
}

test "a caller can tell CycleTooLong from its lookup's failure, and show its message" {
  expect report(["lathe"]) == "a cycle of 600"
  expect report(["lathe", "saw"]) == "no routing for saw"
  expect report(["lathe", "kiln"]) == "the cycle is too long to count in tenths of a second"
}

test "a missing machine is reported even if the cycle would be too long" {
  expect report(["kiln", "saw"]) == "no routing for saw"
}

test "a negative takt panics, even with no machines" {
  machines = List.filled(each(0, 1), lathe)
  takt = each(-1, Int.min_value())

  sim.allow_panics(1)
  expect tasks.isolated(() => to_takt(machines, takt)) fails tasks.StopReport { reason: :panic, .. }
}

test "a negative crew panics, even with no machines" {
  machines = List.filled(each(0, 1), lathe)
  crew = each(-1, Int.min_value())

  sim.allow_panics(1)
  expect tasks.isolated(() => with_crew(machines, crew)) fails tasks.StopReport {
    reason: :panic,
    ..,
  }
}

test "Crew.of returns none for a negative number, and keeps any other" {
  expect tending.Crew.of(each(-1, Int.min_value())) is none

  crew = each(0, 1, most)
  expect tending.Crew.of(crew) == crew
}

test "a negative beat panics for a plan, even of no machines" {
  cycle = plan(List.filled(each(0, 1), lathe))
  beat = each(-1, Int.min_value())

  sim.allow_panics(1)
  expect tasks.isolated(() => cycle.at_beat(beat)) fails tasks.StopReport { reason: :panic, .. }
}

test "a negative beat panics for a staffing, even of no machines" {
  staffing = with_crew(List.filled(each(0, 1), lathe), 1)
  beat = each(-1, Int.min_value())

  sim.allow_panics(1)
  expect tasks.isolated(() => staffing.at_beat(beat)) fails tasks.StopReport { reason: :panic, .. }
}
