// Shows a plan or a staffing on a linked line, where every tender starts a round on the same beat.
//
// A beat only changes how long the machines and the tenders stand about, so the figures at any beat
// follow from those at another, without the machines' times.

part of tending

// At this beat a tender would reach a machine that's still running, or wouldn't get round in time.
pub data BeatTooShort {
  // The shortest beat that every machine and tender could keep.
  shortest: Tenths,
}

BeatTooShort is Shown {
  fn text(self) -> Text {
    "the beat is too short: it has to be at least {@shortest} tenths of a second"
  }
}

// Returns this cycle as it is when a round starts on each beat. Each wait, and the idle time,
// changes by as much as the time does. A cycle of no machines is the same at any beat.
pub fn Cycle.at_beat(self, beat: Tenths) -> Cycle fails BeatTooShort {
  claim succeeds == keeps_beat(self, beat)
  claim if succeeds { is_cycle_at_beat(result, self, beat) }
  claim if fails BeatTooShort(problem) {
    keeps_beat(self, problem.shortest) and not keeps_beat(self, problem.shortest - 1)
  }

  claim never panics
  claim terminates

  shortest = @shortest_beat()
  if beat < shortest { fail BeatTooShort { shortest } }
  if @waits.is_empty() { return self }

  change = beat - @time
  Cycle { time: beat, waits: @waits.map(wait => Tenths(wait + change)), idle: @idle + change }
}

// Returns the same tenders and groups, with every cycle at the beat and that as the pace. A
// staffing of no machines is the same at any beat.
pub fn Staffing.at_beat(self, beat: Tenths) -> Staffing fails BeatTooShort {
  claim succeeds == all_keep_beat(self, beat)
  claim if succeeds { is_staffing_at_beat(result, self, beat) }
  claim if fails BeatTooShort(problem) {
    all_keep_beat(self, problem.shortest) and not all_keep_beat(self, problem.shortest - 1)
  }

  claim never panics
  claim terminates

  // The first group to refuse the beat may not be the one that needs the longest.
  shortest = @groups.map(group => group.cycle.shortest_beat()).max() else return self
  if beat < shortest { fail BeatTooShort { shortest } }

  groups = @groups.map(group => Group { first: group.first, cycle: group.cycle.at_beat(beat) })
  Staffing { pace: beat, groups }
}

// A round can be shortened until the tender, or some machine, has no time to spare. That's less
// than `time` if the cycle has already been given a longer beat.
fn Cycle.shortest_beat(self) -> Tenths {
  shortest_wait = @waits.min() else return 0
  @time - min(shortest_wait, @idle)
}
