# Notes

## Open questions
1. **Is the group the largest that fits, even if a smaller one doesn't?** A slow machine late in the
   order lengthens the cycle, which can make room for machines that didn't fit before it. SPEC.md
   says "largest", so the package takes that group, though its fast machines may then wait a long
   time. Of a hundred of README.md's drills it takes three. Put a lathe with a one-hour cycle behind
   them, and it takes all 101, and each drill waits 59.5 minutes. The other reading is to stop at
   the first machine that doesn't fit.
2. **How long is the walk from the group's last machine back to its first?** The lookup only gives
   the walk to the next machine, so that stands in for it, as it does in the textbook formula, even
   though the next machine isn't in the group. That can be wrong in either direction.
   - Of nine of README.md's lathes, 2 s apart in a line or a ring, the plan takes five in a 60 s
     cycle. The real walk back is 8 s, so the round takes 66 s, and only four fit.
   - Of two such lathes 2 s apart, with a third 60 s further on, it takes one, though two fit.

   The alternatives are to have the tender retrace its steps, or to ask the caller for the walk back
   from each machine.
3. **Does the tender of a single machine walk?** Here it doesn't, since it has nowhere to go. So one
   machine can always be served, however far away the next one is.
4. **Will the package be used on a web page?** There Stet's `readonly` lets a lookup change routing
   data that's kept in one of the page's vars, which SPEC.md forbids. A `pure` lookup would stop
   that, but it couldn't read a var, a file or a `readonly` port either, so it stays `readonly`.

## Rules that always hold
1. No machine's wait is negative: the tender never reaches a machine that's still running.
2. The tender's work and walking fit within the cycle, and the rest of the cycle is its idle time.
3. The cycle is no longer than it has to be: the group's slowest machine never waits.
4. The group is the largest that the tender keeps up with. Adding the next machine would lengthen
   the cycle and make every machine wait.
5. The answer is exact, for the times that the lookup gave. Nothing is rounded or wraps around.
6. A lookup can read the routing data, but can't change it, except as question 4 says.
7. A caller can read a finished plan, but can't alter it or make one up.

## Other rules
- Each entry in the list is a machine of its own, so a name that's listed twice is two machines with
  the same times, and not two visits to one.
- A lookup's failure comes before `CycleTooLong`, even if it's for a machine later in the list.
