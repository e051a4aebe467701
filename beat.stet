// Shows a plan or a staffing on a linked line, where every tender starts a round on the same beat.
//
// A beat only changes how long the machines and the tenders stand about, so the figures at any beat
// follow from those at another, without the machines' times.

part of tending

// At this beat a tender would reach a machine that's still running, or wouldn't get round in time.
pub data BeatTooShort {
  // The shortest beat that every machine and tender could keep.
  shortest: Tenths,
}

BeatTooShort is Shown {
  fn text(self) -> Text {
    "the beat is too short: it has to be at least {@shortest} tenths of a second"
  }
}

// Returns this cycle as it is when a round starts on each beat. Each wait, and the idle time,
// changes by as much as the time does. A cycle of no machines is the same at any beat.
pub fn Cycle.at_beat(self, beat: Tenths) -> Cycle fails BeatTooShort {
  claim succeeds == keeps_beat(self, beat)
  claim if succeeds { is_cycle_at_beat(result, self, beat) }
  claim if fails BeatTooShort(problem) {
    keeps_beat(self, problem.shortest) and not keeps_beat(self, problem.shortest - 1)
  }

  claim never panics
  claim terminates

  shortest = @shortest_beat()
  if beat < shortest { fail BeatTooShort { shortest } }
  if @waits.is_empty() { return self }

  change = beat - @time
  Cycle { time: beat, waits: @waits.map(wait => Tenths(wait + change)), idle: @idle + change }
}

// Returns the same tenders and groups, with every cycle at the beat and that as the pace. A
// staffing of no machines is the same at any beat.
pub fn Staffing.at_beat(self, beat: Tenths) -> Staffing fails BeatTooShort {
  claim succeeds == all_keep_beat(self, beat)
  claim if succeeds { is_staffing_at_beat(result, self, beat) }
  claim if fails BeatTooShort(problem) {
    all_keep_beat(self, problem.shortest) and not all_keep_beat(self, problem.shortest - 1)
  }

  claim never panics
  claim terminates

  // The first group to refuse the beat may not be the one that needs the longest.
  shortest = @groups.map(group => group.cycle.shortest_beat()).max() else return self
  if beat < shortest { fail BeatTooShort { shortest } }

  groups = @groups.map(group => Group { first: group.first, cycle: group.cycle.at_beat(beat) })
  Staffing { pace: beat, groups }
}

// A round can be shortened until the tender, or some machine, has no time to spare. That's less
// than `time` if the cycle has already been given a longer beat.
fn Cycle.shortest_beat(self) -> Tenths {
  shortest_wait = @waits.min() else return 0
  @time - min(shortest_wait, @idle)
}

// The claims above are written in terms of these definitions, which call none of the code.

// The beat has room for the tender's work and walking, and for each machine's service and run.
pub spec fn keeps_beat(cycle: Cycle, beat: Int) -> Bool {
  if cycle.waits.size == 0 { return true }

  cycle.time - cycle.idle <= beat and every wait in cycle.waits { cycle.time - wait <= beat }
}

pub spec fn all_keep_beat(staffing: Staffing, beat: Int) -> Bool {
  every group in staffing.groups { keeps_beat(group.cycle, beat) }
}

// A round takes the beat, and the tender and each of its machines are busy for as long as before.
pub spec fn is_cycle_at_beat(cycle: Cycle, original: Cycle, beat: Int) -> Bool {
  if original.waits.size == 0 { return cycle == original }

  cycle.time == beat
    and cycle.waits.size == original.waits.size
    and cycle.time - cycle.idle == original.time - original.idle
    and every at, wait in cycle.waits { cycle.time - wait == original.time - original.waits[at] }
}

// The groups are the same, each is at the beat, and so is the pace.
pub spec fn is_staffing_at_beat(staffing: Staffing, original: Staffing, beat: Int) -> Bool {
  if original.groups.size == 0 { return staffing == original }

  staffing.pace == beat
    and staffing.groups.size == original.groups.size
    and every at, group in staffing.groups {
      group.first == original.groups[at].first
        and is_cycle_at_beat(group.cycle, original.groups[at].cycle, beat)
    }
}
