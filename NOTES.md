# Notes

## Rules that always hold
1. No machine's wait is negative: the tender never reaches a machine that's still running.
2. A tender who really walks the round, out to the group's last machine and back to its first, keeps
   to the cycle, and is free for exactly the idle time. It returns by the shorter of two ways: back
   over its steps, or onward round the route. The tender of a single machine doesn't walk.
3. The cycle is no longer than it has to be: the group's slowest machine never waits.
4. The group is the largest that the tender keeps up with, by either way back, even if it doesn't
   keep up with a smaller one. Adding the next machine would lengthen the cycle and make every
   machine wait.
5. The answer is exact, for the times that the lookup gave. Nothing is rounded or wraps around, and
   walks that are too long to add up in an Int don't fail a plan.
6. A lookup can read the routing data, but can't change it. The package isn't meant for web pages.
7. A caller can read a finished plan, but can't alter it or make one up.

## Other rules
- Each entry in the list is a machine of its own, so a name that's listed twice is two machines with
  the same times, and not two visits to one.
- A lookup's failure comes before `CycleTooLong`, even if it's for a machine later in the list.
