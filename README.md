# tending

A Stet package that works out how many machines one robot or operator, the *tender*, can serve.
Give it the machines in walking order and a lookup for their times, in whole tenths of a second.

Add it to your program with `stet add PATH/TO/THIS/FOLDER plant/tending`, and then:

```stet
import plant/tending { Times }

data NoRouting { machine: Text }

fn main() {
  routing = Map<Text, Times>.of_pairs([
    ("lathe", Times { load: 60, unload: 40, run: 500, walk: 20 }),
    ("drill", Times { load: 30, unload: 20, run: 250, walk: 35 }),
  ])

  machines: List<Str> = ["drill", "lathe"]
  cycle = tending.plan(machines, machine => routing.get(machine) else fail NoRouting { machine })
  Console.print("{cycle.machine_count()} {cycle.time} {cycle.waits} {cycle.idle}")
}
```

That prints `2 600 [300, 0] 395`. demo/main.stet is another program to start from.

| The result | What it is |
|-|-|
| `machine_count()` | How many machines are in the group, counted from the start of the list. |
| `time` | How long one round of the group takes. |
| `waits` | How long each of its machines stands finished before its service starts. |
| `idle` | How long the tender neither works nor walks in a round. |

- A machine can be a name, a number or a record of yours. The lookup is asked about every machine
  once, in order. It may read a table, a file or a `readonly` port, but can't change them.
- If the lookup fails, `plan` fails in the same way. Its only failure of its own is `CycleTooLong`,
  for a cycle that's more than an Int can hold.
- A time can't be negative, and building a `Times` from a negative number panics. Convert a number
  from outside with `tending.Tenths.of(n)`, which returns none for one.
- An empty list gives a group of no machines, and times of 0.

## How the group is chosen

The tender unloads and loads each machine, and walks on while it runs. The cycle is the longest
unload + load + run in the group. The tender *keeps up* if its work and walking fit within that, and
the group is the most machines, from the first on, that it keeps up with. So a faster machine waits
for the slowest, but the tender never holds up the cell. Waits and idle time are those of a cell
that has settled into its rhythm, and not of its first rounds.

The last machine's walk counts as the walk back to the first. If the way back is longer, as in a
straight line, the plan is too hopeful. The tender of a single machine doesn't walk. NOTES.md has
these open questions.

## What's proved

For any list of times:

- No machine's wait is negative. A tender that starts a round every `time` tenths never reaches a
  running machine, and each machine has stood for just the wait that's reported.
- The tender's work, walking and idle time add up to the cycle, and no shorter cycle would work.
- The tender keeps up with the group, and with no larger one. The group has at least one machine,
  unless the list is empty.
- Any cycle that took in the next machine would be longer, and would make every machine wait.
- The calculation always ends and never panics, and only fails if the cycle is too long for an Int.

That `plan` uses the times that its lookup gives is proved for numbered machines and a lookup that
can't fail. The compiler refuses a lookup that changes the routing data.

## What's only tested

- Lookups that fail, machines of other types, and that each machine is looked up once and in order.
- That a tender with no timetable, who serves each machine as soon as it can, settles into the same
  cycle. tests/shop_floor.tests simulates one.
