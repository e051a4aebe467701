// The harms that a plan must never do, judged by the timetable.

part of proved

// The claims hold for any round, and for any other cycle time or group size that someone might
// propose.
pub fn plan_does_no_harm(
  machines: [Times],
  round: Size,
  other_time: Int,
  other_size: Size,
) -> Cycle {
  // A cell gets a plan unless its times are absurd, and the plan tends something.
  claim if machines.all(times => times.load + times.unload + times.run <= Int.max_value()) {
    succeeds
  }

  claim if succeeds and machines.size > 0 { result.waits.size > 0 }

  // A machine has finished when the tender comes back, and has stood for the wait that's reported.
  claim if succeeds {
    every at, wait in result.waits {
      back = arrival(machines, result.time, round + 1, at)
      wait >= 0 and finish(machines, result.time, round, at) + wait == back
    }
  }

  // The tender can keep to the cycle, and couldn't keep to a shorter one.
  claim if succeeds { is_workable(machines, result.waits.size, result.time) }
  claim if succeeds and 0 <= other_time < result.time {
    not is_workable(machines, result.waits.size, other_time)
  }

  // The tender doesn't hold up the whole group.
  claim if succeeds and machines.size > 0 {
    not all_stand_idle(machines, result.machine_count(), result.time)
  }

  // The tender really is free for the idle time that's reported, and for no longer.
  claim if succeeds {
    soonest_return(machines, result.waits.size) + result.idle == result.time
  }

  // Any cycle that takes in the next machine is longer, and leaves every machine waiting.
  claim if succeeds and result.waits.size < machines.size {
    if is_workable(machines, result.waits.size + 1, other_time) {
      other_time > result.time and all_stand_idle(machines, result.waits.size + 1, other_time)
    }
  }

  // No group beyond that would do either, so no tender is wasted.
  claim if succeeds and result.machine_count() < other_size <= machines.size {
    if is_workable(machines, other_size, other_time) {
      all_stand_idle(machines, other_size, other_time)
    }
  }

  cycle = tending.plan(machines, times => times)

  // Without these steps, the claims about larger groups take a long search.
  proof larger_group_waits(machines, cycle, cycle.waits.size + 1, other_time)
  proof larger_group_waits(machines, cycle, other_size, other_time)
  cycle
}
