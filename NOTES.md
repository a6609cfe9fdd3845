# Notes

## Open questions about the spec
- It doesn't say what a whole game is. Here it's the last three innings, with a lead to overcome.
- It doesn't say where runners end up when the third out catches them between bases. Here they're
  left on separate bases, in their order, and none is given a run.

## Rules that must always hold
1. Every runner ends the play safe on a separate base, out or home.
2. A runner is forced onward only while the batter and the runners behind require it.
3. Nobody is put out while standing on a base that's theirs, and no inning has a fourth out.
4. Runners take time to reverse, and never pass each other.
5. Fielders go after a runner only if the ball can get there first, and never pass up such a chance.
6. A run doesn't count if the runner left early on a catch, or if the third out is a force.
7. Every play ends, with an account of what really happened.
