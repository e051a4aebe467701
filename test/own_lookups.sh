#!/bin/sh
# A program that has added the package can prove that it gets the right plan, for its own types of
# machine and failure, and for a lookup that reads files. The package can't prove those for it.
set -e
. test/helpers.sh

enter_new_program plant/tending

cat > src/main.stet <<'END'
import io
import plant/tending { Cycle, Tenths, Times }

data Station { name: Text, feed_rate: F64, times: Times, is_down: Bool }
type Unusable = down(Text) | bad_file(Text)

fn times_at(station: Station) -> Times {
  if station.is_down { fail Unusable.down(station.name) }
  station.times
}

fn plan_stations(stations: [Station]) -> Cycle {
  claim fails Unusable(_) == any station in stations { station.is_down }
  claim if succeeds {
    times = stations.map(station => station.times)
    tending.is_cycle_of(result, times) and tending.is_largest_group(result.machine_count(), times)
  }

  tending.plan(stations, times_at)
}

// Each machine has a file that holds its run time.
fn read_times(machine: Str) -> Times {
  number = io.read("routing/{machine}").to_int() else fail Unusable.bad_file(machine)
  run = Tenths.of(number) else fail Unusable.bad_file(machine)
  Times { load: 60, unload: 40, run, walk: 20 }
}

// A file could change between two reads, so the claim is about the times that were read.
fn plan_from_files(machines: [Str]) -> Cycle {
  claim if succeeds {
    times = read_times.calls.map(call => call.result else never)
    times.size == machines.size
      and tending.is_cycle_of(result, times)
      and tending.is_largest_group(result.machine_count(), times)
  }

  tending.plan(machines, machine => read_times(machine))
}

fn main() { Console.print("{plan_stations([]).time} {plan_from_files([]).time}") }
END

stet needs src/main.stet --fix
stet prove --thorough
