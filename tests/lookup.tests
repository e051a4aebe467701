// Lookups of the kinds that a planning tool would pass, through the package's public names alone.
import io
import system { FakeDisk }
import tending { CycleTooLong, Staffing, TaktTooShort, Times }
import ./helpers { Figures, drill, figures, lathe, longest, to_takt }

data NoRouting { machine: Text }

fn plan_by_name(names: [Str]) -> tending.Cycle {
  routing = Map<Text, Times>.of_pairs([("lathe", lathe), ("drill", drill)])
  tending.plan(names, name => routing.get(name) else fail NoRouting { machine: name })
}

test "a lookup can read a table of the caller's" {
  expect figures(plan_by_name(["drill", "lathe"])) == Figures(600, [300, 0], 395)
}

test "a name that's listed twice is two machines" {
  expect plan_by_name(["lathe", "lathe"]).waits == [0, 0]
}

test "the lookup's first failure is passed on" {
  expect plan_by_name(["lathe", "saw", "mill"]) fails NoRouting { machine: "saw" }
}

test "a machine with no routing isn't ignored, even behind a full group" {
  names: List<Str> = ["drill", "drill", "drill", "drill", "saw"]
  expect plan_by_name(names) fails NoRouting { machine: "saw" }
}

// What a planning tool would tell its user.
fn report(machines: [Str]) -> Text {
  routing = Map<Text, Times>.of_pairs([("lathe", lathe), ("kiln", Times { ..longest, load: 2 })])
  cycle = tending.plan(machines, machine => routing.get(machine)
      else fail NoRouting { machine }) catch e {
    return match e {
      NoRouting(missing) => "no routing for {missing.machine}"
      CycleTooLong(problem) => "{problem}"
    }
  }

  "a cycle of {cycle.time}"
}

test "a caller can tell CycleTooLong from its lookup's failure, and show its message" {
  expect report(["lathe"]) == "a cycle of 600"
  expect report(["lathe", "saw"]) == "no routing for saw"
  expect report(["lathe", "kiln"]) == "the cycle is too long to count in tenths of a second"
}

test "a missing machine is reported even if the cycle would be too long" {
  expect report(["kiln", "saw"]) == "no routing for saw"
}

port Routing {
  times(machine: Int) readonly -> Times
}

type OnlyLathes {}

OnlyLathes is Routing {
  fn times(self, _machine: Int) -> Times { lathe }
}

test "each machine is looked up once, in walking order" with Routing = OnlyLathes {} {
  machines = [7, 3, 9, 1, 8, 2, 5]
  expect tending.plan(machines, machine => Routing.times(machine)).machine_count() == 4
  expect Routing.times.calls.map(call => call.args.machine) == machines
}

test "no machine is looked up after a failure" with Routing = OnlyLathes {} {
  expect tending.plan([7, 3, 9], machine => {
    times = Routing.times(machine)
    if machine == 3 { fail NoRouting { machine: "3" } }
    times
  }) fails NoRouting { machine: "3" }

  expect Routing.times.calls.map(call => call.args.machine) == [7, 3]
}

test "an empty list gets an empty plan, with no lookup" with Routing = OnlyLathes {} {
  cycle = tending.plan(List<Int>(), machine => Routing.times(machine))
  expect figures(cycle) == Figures(0, [], 0)
  expect Routing.times never called
}

port Catalog {
  times(name: Str) readonly -> Times
}

test "if the routing data change during a call, the plan mixes old times with new" {
  slower = Times { ..lathe, run: 900 }
  for times in [lathe, lathe, slower, slower] { Catalog.times.answer_next(times) }

  names: List<Str> = ["lathe", "lathe", "lathe", "lathe"]
  cycle = tending.plan(names, name => Catalog.times(name))
  expect figures(cycle) == Figures(1000, [400, 400, 0, 0], 520)
}

data Station { name: Text, feed_rate: F64, times: Times }

test "a machine can be a record of the caller's" {
  stations = [
    Station { name: "drill", feed_rate: 0.2, times: drill },
    Station { name: "lathe", feed_rate: 0.5, times: lathe },
  ]

  expect tending.plan(stations, station => station.times) == plan_by_name(["drill", "lathe"])
}

// Each machine has a file that holds its run time.
fn read_times(machine: Str) -> Times {
  run = io.read("routing/{machine}").to_int() else fail NoRouting { machine }
  Times { ..lathe, run: tending.Tenths.of(run) else fail NoRouting { machine } }
}

test "a lookup can read files, and a missing one fails the plan"
    with Fs, Disk, FileInfo, FileControl = FakeDisk.new() {
  Fs.files["routing/rough"] = copy "300".bytes
  Fs.files["routing/finish"] = copy "500".bytes

  machines: List<Str> = ["rough", "finish"]
  expect tending.plan(machines, read_times).waits == [200, 0]
  expect tending.plan(machines + ["saw"], read_times) fails io.Error { reason: :missing, .. }
}

type Goal = takt | crew

// Either goal takes two tenders for seven lathes.
fn staff<E>(goal: Goal, machines: [Int], lookup: readonly fn(Int) -> Times fails E) -> Staffing {
  match goal {
    :takt => tending.staff_to_takt(machines, 600, lookup)
    :crew => tending.staff_with_crew(machines, 2, lookup)
  }
}

test "a staffing looks each machine up once, in walking order" with Routing = OnlyLathes {} {
  machines = [7, 3, 9, 1, 8, 2, 5]
  expect staff(each(Goal.all), machines, machine => Routing.times(machine)).tender_count() == 2
  expect Routing.times.calls.map(call => call.args.machine) == machines
}

test "a staffing looks no machine up after a failure" with Routing = OnlyLathes {} {
  expect staff(each(Goal.all), [7, 3, 9], machine => {
    times = Routing.times(machine)
    if machine == 3 { fail NoRouting { machine: "3" } }
    times
  }) fails NoRouting { machine: "3" }

  expect Routing.times.calls.map(call => call.args.machine) == [7, 3]
}

// It has no machine 4.
fn look_up(machine: Int) -> Times {
  routing = [drill, lathe, drill, Times { ..lathe, run: 700 }]
  routing.get(machine) else fail NoRouting { machine: "{machine}" }
}

test "a lookup's failure comes before any of a staffing's own" {
  machines = [0, 1, 2, 3, 4]
  expect tending.staff_to_takt(machines, 599, look_up) fails NoRouting { machine: "4" }
  expect tending.staff_with_crew(machines, 0, look_up) fails NoRouting { machine: "4" }
}

type SlowerByNumber {}

SlowerByNumber is Routing {
  fn times(self, machine: Int) -> Times { Times { ..lathe, run: 50 * machine } }
}

test "a staffing is for the times that a port gave" with Routing = SlowerByNumber {} {
  goal = each(Goal.all)
  machines = [7, 3, 9, 1, 8, 2, 5]
  expect staff(goal, machines, machine => Routing.times(machine))
    == staff(goal, machines, machine => SlowerByNumber {}.times(machine))
}

// A machine is its run time here, and the lookup first staffs it alone, to a takt of its own.
fn staff_alone(run: Int) -> Times {
  times = Times { ..lathe, run }
  _ = to_takt([times], 700)
  times
}

test "a lookup's own TaktTooShort is passed on, with the places of its inner list" {
  expect tending.staff_to_takt([500, 500, 800], 900, staff_alone) fails TaktTooShort { places: [0] }
}

data TooSlowAlone { run: Int }

test "a lookup that staffs a cell itself can fail with a type of its own" {
  expect tending.staff_to_takt([500, 500, 800], 900, run => {
    staff_alone(run) catch _ { fail TooSlowAlone { run } }
  }) fails TooSlowAlone { run: 800 }
}
