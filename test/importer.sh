#!/bin/sh
# Uses the package from a program that has added it. Unlike tests/ and demo/, that's outside the
# package, and can only compare or print what tending.stet lets it.
set -e

package=$PWD
folder=$(mktemp -d)
trap 'rm -r "$folder"' EXIT

cd "$folder"
stet new . tool empty
stet add "$package" plant/tending

cat > src/main.stet <<'END'
import plant/tending { Cycle, CycleTooLong, Times }

const lathe = Times { load: 60, unload: 40, run: 500, walk: 20 }

fn plan_lathes(count: Size) -> Cycle { tending.plan(List.filled(count, lathe), times => times) }

test "two plans can be compared" {
  expect plan_lathes(6) == plan_lathes(9)
  expect plan_lathes(4) != plan_lathes(5)
}

test "CycleTooLong prints its message" {
  expect "{CycleTooLong {}}" == "the cycle is too long to count in tenths of a second"
}

fn main() { Console.print("{plan_lathes(9).machine_count()}") }
END

stet test
