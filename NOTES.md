# Notes

## Open questions about the spec
- It doesn't say what a whole game is. Here it's the last three innings, with a lead to overcome.
- It doesn't say where runners end up when the third out catches them between bases. Here they're
  left on separate bases, in their order, and none is given a run.

## Rules that must always hold
1. Every runner ends the play safe on a separate base, out or home.
2. A runner is forced onward only while the batter and the runners behind require it.
3. Nobody is put out while standing on a base that's theirs, and no inning has a fourth out.
4. Runners take time to reverse, and never pass each other.
5. Fielders throw at a runner only if the ball can get there first. A tie goes to the runner.
6. A run doesn't count if the runner left early on a catch, or if the third out is a force.
7. Every play ends, with an account of what really happened.

## Other rules
- Every inning starts with the two previous batters on base. Runners stay on base between plays.
- The game ends with the play that takes the lead, or after the ninth, when it can be a tie.
- Every ball is fair and stays in the park. There are no errors, leads, steals or infield fly rule.
- Forced runners set off by themselves when the ball lands, and runners who left early start back at
  a catch. Either can then be told otherwise.
- An order to everyone leaves out the batter on the way to first, and a forced runner on the way to
  the next base once the ball is down. If they've been sent farther, it can add or drop the extra
  bases, but it never stops or turns them.
- A runner never gives up a base, unless it was reached while the ball was in the air or before
  tagging up. One who reaches the plate under a fly waits there until it lands.
- A runner pulls up behind a teammate, and can't join one on a base. Fielders' timings assume that
  the way is clear.
- A tag on a forced runner counts as a force. Doubling a runner off doesn't, so an earlier run stands.
- Fielders see how runners move, but not their orders. They take a sure out (the ball wins by 1.2
  seconds, or they're already in the way) on the lead runner, or with two out a sure force. Failing
  that, they take the best close play.
- A fielder who's after one runner looks at the others only every two seconds, or when that runner
  can't be beaten. The relay looks at everyone.
- With no play on anyone, an outfielder throws ahead of the lead runner, and an infielder runs at
  anyone who's standing off a base.
- A play ends at the third out, when nobody is left running, or when every runner has stayed on a
  base for three quarters of a second with the ball held in the infield.
- The game waits while the terminal is smaller than 80 by 24.
