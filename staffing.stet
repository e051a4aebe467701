// Splits a whole line among several tenders. These are the calls, answers and failures that a
// caller sees, and search.stet finds the split.

part of tending

// Who tends each machine of a line.
pub type Staffing {
  // The longest cycle time of any group.
  pub readonly pace: Tenths,
  // One for each tender, in walking order.
  pub readonly groups: List<Group>,
}

Staffing is Equal

pub fn Staffing.tender_count(self) -> Size { @groups.size }

// The neighboring machines that one tender serves.
pub type Group {
  // Its first machine's place in the list, counted from 0.
  pub readonly first: Size,
  pub readonly cycle: Cycle,
}

Group is Equal

// Some machines take longer than the takt to unload, load and run, so no crew could meet it.
pub data TaktTooShort {
  // The place of every such machine in the list, counted from 0, in order.
  places: List<Size>,
}

TaktTooShort is Shown {
  fn text(self) -> Text {
    "the takt is too short for the machines at these places, counted from 0: {@places}"
  }
}

// A number of tenders.
pub type Crew = Int where it >= 0

// There are machines to tend, and the crew is 0.
pub data NoCrew {}

NoCrew is Shown {
  fn text(self) -> Text { "a crew of 0 can't tend any machines" }
}

// Returns the fewest tenders whose pace is within the takt, at the shortest pace that they can
// keep.
//
// The machines and the lookup are as for `plan`.
pub fn staff_to_takt<Machine, E>(
  machines: [Machine],
  takt: Tenths,
  lookup: readonly fn(Machine) -> Times fails E,
) -> Staffing fails E | TaktTooShort {
  // No failure of the lookup's is ever swallowed, and none is made up.
  claim (succeeds or fails TaktTooShort(_)) == finds_all(machines, lookup)

  claim if succeeds { is_staffing_of(result, times_of(machines, lookup)) }
  claim if succeeds { is_best_to_takt(result, times_of(machines, lookup), takt) }
  claim if fails TaktTooShort(problem) {
    problem.places.size > 0 and problem.places == too_slow(times_of(machines, lookup), takt)
  }

  smallest_staffing(machines.map(lookup), takt)
}

// Returns the shortest pace that the crew can keep, with the fewest of its tenders that keep it.
//
// The machines and the lookup are as for `plan`.
pub fn staff_with_crew<Machine, E>(
  machines: [Machine],
  crew: Crew,
  lookup: readonly fn(Machine) -> Times fails E,
) -> Staffing fails E | NoCrew | CycleTooLong {
  // No failure of the lookup's is ever swallowed, and none is made up.
  claim (succeeds or fails NoCrew(_) or fails CycleTooLong(_)) == finds_all(machines, lookup)

  claim if succeeds { is_staffing_of(result, times_of(machines, lookup)) }
  claim if succeeds { is_best_with_crew(result, times_of(machines, lookup), crew) }
  claim if fails NoCrew(_) { crew == 0 and machines.size > 0 }
  claim if fails CycleTooLong(_) {
    crew > 0 and not can_keep(times_of(machines, lookup), crew, Int.max_value())
  }

  fastest_staffing(machines.map(lookup), crew)
}
