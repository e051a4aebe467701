// Plans a small cell, with the machines' times in a routing table.
import tending { Tenths, Times }

const routing: Map<Text, Times> = Map.of_pairs([
  ("lathe", Times { load: 80, unload: 45, run: 475, walk: 30 }),
  ("mill", Times { load: 95, unload: 60, run: 410, walk: 25 }),
  ("drill", Times { load: 50, unload: 35, run: 320, walk: 40 }),
  ("grinder", Times { load: 110, unload: 70, run: 390, walk: 35 }),
])

data NoRouting { machine: Text }

fn look_up(machine: Str) -> Times { routing.get(machine) else fail NoRouting { machine } }

fn seconds(time: Tenths) -> Text { "{time / 10}.{time % 10} s" }

fn main() {
  machines: List<Str> = ["lathe", "mill", "drill", "grinder"]
  cycle = tending.plan(machines, look_up)

  Console.print("One tender can serve {cycle.machine_count()} of {machines.size} machines.")
  Console.print("The cycle takes {seconds(cycle.time)}, with {seconds(cycle.idle)} idle.")
  for at, wait in cycle.waits { Console.print("The {machines[at]} waits {seconds(wait)}.") }
}
