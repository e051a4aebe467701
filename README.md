# tending

A Stet package that works out how many machines one robot or operator, the *tender*, can serve, and
how to staff a whole line. Give it the machines in walking order and a lookup for their times, in
whole tenths of a second. It isn't meant for web pages.

| Call | Use it to find |
|-|-|
| `plan` | The most machines, from the first on, that one tender can serve without holding them up. |
| `staff_to_takt` | The fewest tenders for the whole line, when you know the longest cycle that meets demand. |
| `staff_with_crew` | The shortest pace for the whole line, when you know how many tenders you have. |
| `at_beat` | The waits and idle time of any of those answers, when every tender starts a round on the same beat. |

Don't staff a line by calling `plan` again on the remaining machines, since they aren't a closed
route.

Add it to your program with `stet add PATH/TO/THIS/FOLDER plant/tending`, and then:

```stet
import plant/tending { Times }

data NoRouting { machine: Text }

fn main() {
  routing = Map<Text, Times>.of_pairs([
    ("lathe", Times { load: 60, unload: 40, run: 500, walk: 20 }),
    ("drill", Times { load: 30, unload: 20, run: 250, walk: 35 }),
  ])

  machines: List<Str> = ["drill", "lathe"]
  cycle = tending.plan(machines, machine => routing.get(machine) else fail NoRouting { machine })
  Console.print("{cycle.machine_count()} {cycle.time} {cycle.waits} {cycle.idle}")
}
```

That prints `2 600 [300, 0] 395`. demo/main.stet is another program to start from.

| The result | What it is |
|-|-|
| `machine_count()` | How many machines are in the group, counted from the start of the list. |
| `time` | How long one round of the group takes. |
| `waits` | How long each of its machines stands finished before its service starts. |
| `idle` | How long the tender neither works nor walks in a round. |

- A machine can be a name, a number or a record of yours. The lookup is asked about every machine
  once, in order. It may read a table, a file or a `readonly` port, but can't change them. It can't
  send a request, even a GET, so fetch remote times into a table first.
- If the lookup fails, `plan` asks about no more machines, and fails in the same way. Its only
  failure of its own is `CycleTooLong`, for a cycle that's more than an Int can hold.
- A time can't be negative, and building a `Times` from a negative number panics. Convert a number
  from outside with `tending.Tenths.of(n)`, which returns none for one.
- An empty list gives a group of no machines, and times of 0.
- Two plans can be compared with `==`.

## How a plan's group is chosen

The tender unloads and loads each machine, and walks on while it runs. The cycle is the longest
unload + load + run in the group. The tender *keeps up* if its work and walking fit within that, and
the group is the most machines, from the first on, that it keeps up with. So a faster machine waits
for the slowest, but the tender never holds up the cell. Waits and idle time are those of a cell
that has settled into its rhythm, and not of its first rounds.

The group is the largest that fits, even if a smaller one doesn't. Of a hundred of the example's
drills it takes three, but with a one-hour machine behind them it takes all 101, and each drill
waits 59.5 minutes.

The list is a closed route: each machine's `walk` leads to the next in the list, and the last one's
leads back to the first. In each round the tender goes out from the group's first machine to its
last, and returns by the shorter of two ways:

- Back over its steps, which takes as long as the way out.
- Onward round the route, past any machines outside the group, without serving them.

Its walking is the way out plus that way back, so the tender of a single machine doesn't walk.

The package knows of no other shortcut, such as one across a ring, and it trusts the last machine's
walk. **If your machines stand in a straight line, give the line's whole length as the last one's
walk.** A 0 there would promise a way back that doesn't exist.

## Staffing the whole line

```stet
import plant/tending { Times }

fn main() {
  lathes = List.filled(12, Times { load: 60, unload: 40, run: 500, walk: 20 })

  to_takt = tending.staff_to_takt(lathes, takt: 900, lookup: times => times)
  with_crew = tending.staff_with_crew(lathes, crew: 5, lookup: times => times)
  for staffing in [to_takt, with_crew] {
    firsts = staffing.groups.map(group => group.first)
    Console.print("{staffing.tender_count()} {staffing.pace} {firsts}")
  }
}
```

That prints `2 800 [0, 6]` and then `3 600 [0, 4, 8]`. Two tenders meet a takt of 90 seconds, with
10 to spare. Of a crew of five, three are enough for the lathes' own pace.

- `staff_to_takt` gives the fewest tenders whose pace is no longer than the takt, and the shortest
  pace that so many can keep.
- `staff_with_crew` gives the shortest pace that the crew can keep, with the fewest of them that
  keep it.

| The result | What it is |
|-|-|
| `tender_count()` | How many tenders it takes. |
| `pace` | The longest cycle time of any group. |
| `groups` | Each tender's group, in walking order. Its `first` is its first machine's place in the list, counted from 0, and its `cycle` has the same parts as a plan. |

A tender walks as in a plan. Its way onward passes the later machines, and then those before its
group. But here the tender may set the pace: a group's cycle is the longer of its longest unload +
load + run, and its tender's work and walking. So all of a group's machines may wait. A cycle isn't
stretched to the takt or to another group's, unless you call `at_beat`. Of staffings that tie on
tenders and pace, you get the one whose first group is largest, then whose second is, and so on.

A group is one or more neighbors in the list, and **none runs past the list's end to its start.** So
if your machines stand in a ring, starting the list elsewhere can save a tender. At a takt of 600,
four of the example's lathes with walks of 500, 20, 500 and 20 take three tenders, but only two if
the list starts at the second.

The machines and the lookup are as for `plan`, and a lookup's failure comes before any of these:

| Failure | When |
|-|-|
| `TaktTooShort` | A machine's unload + load + run exceeds the takt. Its `places` lists every such machine, in order. |
| `NoCrew` | The crew is 0, and the list isn't empty. |
| `CycleTooLong` | The crew's shortest pace is more than an Int can hold. |

- A negative takt or crew panics. Convert a number from outside with `tending.Tenths.of(n)` or
  `tending.Crew.of(n)`, which return none for one.
- An empty list gives no tenders and a pace of 0, for any takt or crew.
- Two staffings can be compared with `==`.

## At the line's beat

On a linked line, every tender starts a round on the same *beat*, usually the takt, however soon it
could get round. Call `at_beat` on a plan, a staffing or one group's `cycle` to get its figures at
that beat. Here's a staffing at its takt:

```stet
import plant/tending { Times }

fn main() {
  lathe = Times { load: 60, unload: 40, run: 500, walk: 20 }
  drill = Times { load: 30, unload: 20, run: 250, walk: 35 }
  machines = [lathe, lathe, lathe, lathe, drill, drill, drill]
  takt = 700

  staffing = tending.staff_to_takt(machines, takt, times => times)
  for group in staffing.at_beat(takt).groups {
    Console.print("{group.first} {group.cycle.time} {group.cycle.waits} {group.cycle.idle}")
  }
}
```

That prints `0 700 [100, 100, 100, 100] 180` and then `4 700 [400, 400, 400] 410`. The drills'
tender is free for 41 seconds in each beat, though for only 1 in its own cycle of 30.

- A cycle's time becomes the beat. Each wait, and the idle time, changes by as much as the time did.
- A staffing keeps its tenders and groups, even if fewer could keep the beat. Every group's cycle is
  put to the beat, and the pace is the beat.
- You get a new `Cycle` or `Staffing`, which can be compared with the original by `==`. You can give
  it another beat, longer or shorter, and the answer is the same as for the original.
- **A beat that's too short fails with `BeatTooShort`,** since a tender would reach a running
  machine or wouldn't get round in time. Its `shortest` is the shortest beat that would work, which
  is the `time` or `pace` from before any beat was given. A staffing never fails at the takt that it
  was made for.
- A plan or a staffing of no machines comes back the same at any beat.
- A negative beat panics, as a negative takt does.

## What's proved

All of this is for times, takts, crews and beats of 0 or more, since a negative one panics. The
proofs assume that memory doesn't run out, and that a tender walks as described above.

Of a plan before it's given a beat, for any list of times:

- No machine's wait is negative. A tender that starts a round every `time` tenths never reaches a
  running machine, and each machine has stood for just the wait that's reported.
- A tender that walks out to the group's last machine, and back to its first by the shorter way,
  keeps to the cycle and is free for exactly the idle time. No shorter cycle would work.
- The tender keeps up with the group, so some machine never waits. The group has at least one
  machine, unless the list is empty.
- Adding the next machine would lengthen the cycle. In any larger group, every machine would wait,
  whichever way the tender walked back.
- The calculation always ends and never panics, and only fails if the cycle is too long for an Int,
  however much the walks add up to.

Of a staffing before it's given a beat, for any list of times and any takt or crew:

- Every machine has exactly one tender. Each tender keeps to its group's cycle, and is free for
  exactly the idle time. No shorter cycle would do for the group. The pace is the longest of the
  cycles, and is within any takt.
- No machine's wait is negative, and each machine has stood for just the wait that's reported.
- No split among fewer tenders meets the takt, and no split among as many has a shorter pace.
- A staffing takes no more than the crew. No split among the crew has a shorter pace, and none among
  fewer tenders keeps that pace.
- Of splits that tie, you get the one whose first group is largest, then whose second is, and so on.
- The calculation always ends and never panics. It fails just when the table of failures says, and
  `places` has just the machines that are too slow, in order.

A *split* cuts your list into groups of neighbors, none of which runs past its end. So a ring that's
listed from another machine may do better. The proofs count a staffing's `groups` and each group's
`waits`. That `tender_count()` and a group's `machine_count()` return those counts is only tested.

Of a plan, a staffing or a group's cycle, at any beat:

- Each tender has the same machines, and works and walks for just as long as before. Each machine is
  served and runs for just as long as before.
- Every cycle's time is the beat, and so is the pace. With no machines, nothing changes.
- Each tender is back in time for the beat, and is free for exactly the idle time. No machine's wait
  is negative, and each machine has stood for just the wait that's reported.
- A second beat has the same answer, or the same failure, as if it had been the first.
- The calculation always ends and never panics. It fails just when a tender would reach a running
  machine or wouldn't get round in time, and `shortest` is the shortest beat at which none would. A
  staffing's takt is never too short for it.

Of each kind of lookup below, it's proved that the answer is for the times that the lookup gave,
except where the last row says. The lookup's failure is never swallowed or made up.

| The lookup | What else is proved |
|-|-|
| Any lookup of machines numbered by Ints that can't fail, and uses no port or file | Nothing else. |
| Any lookup of names that uses no port or file, and can fail with a `NoRouting` like the example's | The caller gets the first failure, unchanged. |
| The example's, with any table | It fails with `NoRouting` just when a machine isn't in the table. The call always ends and never panics. |
| One that asks a `readonly` port for a name's times, whatever the port answers | Each machine is looked up once, in order, and none after one that isn't found. The failure names that machine. That a staffing is for the port's times is only tested. |

The package's proofs stop there. Each call runs the same code for other lookups and for your own
types of machine or failure, even your copy of `NoRouting`, but Stet proves each use separately. To
have yours proved, put a claim on your function that makes the call. test/own_lookups.sh does that
for `plan` with a record, a failure of its own and a lookup that reads files, and proves that a plan
is the right one for the times that were looked up.

Nothing is proved of your own lookup, which could give wrong times, panic or never end.

## What's checked in other ways

- The compiler refuses a lookup that changes a table, a port or a file, and a caller that alters a
  `Cycle`, a `Staffing` or a `Group`, or makes one up. Scripts in test/ try each. Don't use the
  package on a web page, where Stet's `readonly` is weaker, and doesn't stop a lookup from changing
  the page's state, even its routing data, or sending a request.
- A time is checked at run time as it goes into a `Times`, and so is a takt, a beat or a crew as
  it's passed, unless the compiler can see that it isn't negative.

## What's only tested

- That `plan` asks a lookup which reads files about the right machines, and passes its failure on.
- That a staffing is the one for the times that a port gave.
- That a negative time, takt, beat or crew panics, that `Tenths.of` and `Crew.of` return none for
  one, and the failures' messages.
- That a tender with no timetable, who serves each machine as soon as it can, settles into the same
  cycle. tests/shop_floor.tests simulates one, and compares staffings with every split that it
  times. It also times a tender who waits for the beat.
- That a built program staffs a million machines in under two seconds, and gives them a beat in
  under two more. test/million.sh times it.
- That the examples print what this page says. test/readme.sh runs them in a new program.
- That another package can compare two plans or two staffings. test/importer.sh tries it.
