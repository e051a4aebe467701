// The machines, calls and shapes of an answer that the tests share.
import tending { Cycle, Staffing, Times }

pub const most = Int.max_value()

pub const lathe = Times { load: 60, unload: 40, run: 500, walk: 20 }
pub const drill = Times { load: 30, unload: 20, run: 250, walk: 35 }
pub const instant = Times { load: 0, unload: 0, run: 0, walk: 0 }
pub const huge = Times { load: most, unload: most, run: most, walk: most }

// Its service and run come to the largest Int exactly.
pub const longest = Times { load: 1, unload: 1, run: most - 2, walk: 0 }

pub fn lathes(walks: [Int]) -> List<Times> { walks.map(walk => Times { ..lathe, walk }) }

// In these calls each machine is its own times, so there's nothing to look up.

pub fn plan(machines: [Times]) -> Cycle { tending.plan(machines, times => times) }

pub fn to_takt(machines: [Times], takt: Int) -> Staffing {
  tending.staff_to_takt(machines, takt, times => times)
}

pub fn with_crew(machines: [Times], crew: Int) -> Staffing {
  tending.staff_with_crew(machines, crew, times => times)
}

// A test can't make up a Cycle, so it compares one's figures with these.
pub data Figures { time: Int, waits: List<Int>, idle: Int }

pub fn Figures.new(time: Int, waits: [Int], idle: Int) -> Figures { Figures { time, waits, idle } }

// This checks the machine count too, so that no test has to give it beside the waits.
pub fn figures(cycle: Cycle) -> Figures {
  expect cycle.machine_count() == cycle.waits.size
  Figures { time: cycle.time, waits: cycle.waits, idle: cycle.idle }
}

// A staffing's tenders and pace, and each group's first place, time, waits and idle time.
pub fn summary(staffing: Staffing) -> (Int, Int, List<(Int, Int, List<Int>, Int)>) {
  groups = staffing.groups.map(group => {
    Figures { time, waits, idle } = figures(group.cycle)
    (Int(group.first), time, waits, idle)
  })

  (staffing.tender_count(), staffing.pace, groups)
}
