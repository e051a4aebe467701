# Notes

## Open questions
1. **Is the group the largest that fits, even if a smaller one doesn't?** A slow machine late in the
   order lengthens the cycle, which can make room for machines that didn't fit before it. SPEC.md
   says "largest", so the package takes that group, though its fast machines may then wait a long
   time. Of a hundred of README.md's drills it takes three. Put a lathe with a one-hour cycle behind
   them, and it takes all 101, and each drill waits 59.5 minutes. The other reading is to stop at
   the first machine that doesn't fit.
2. **Does the tender of a single machine walk?** Here it doesn't, since it has nowhere to go. So one
   machine can always be served, however far away the next one is.
3. **Will the package be used on a web page?** There Stet's `readonly` lets a lookup change routing
   data that's kept in one of the page's vars, which SPEC.md forbids. A `pure` lookup would stop
   that, but it couldn't read a var, a file or a `readonly` port either, so it stays `readonly`.

## Rules that always hold
1. No machine's wait is negative: the tender never reaches a machine that's still running.
2. A tender who really walks the round, out to the group's last machine and back to its first, keeps
   to the cycle, and is free for exactly the idle time. It returns by the shorter of two ways: back
   over its steps, or onward round the route.
3. The cycle is no longer than it has to be: the group's slowest machine never waits.
4. The group is the largest that the tender keeps up with, by either way back. Adding the next
   machine would lengthen the cycle and make every machine wait.
5. The answer is exact, for the times that the lookup gave. Nothing is rounded or wraps around, and
   walks that are too long to add up in an Int don't fail a plan.
6. A lookup can read the routing data, but can't change it, except as question 3 says.
7. A caller can read a finished plan, but can't alter it or make one up.

## Other rules
- Each entry in the list is a machine of its own, so a name that's listed twice is two machines with
  the same times, and not two visits to one.
- A lookup's failure comes before `CycleTooLong`, even if it's for a machine later in the list.
