# Notes

## Rules that must always hold
1. Every runner ends the play safe on a separate base, out or home.
2. A runner is forced onward only while the batter and the runners behind require it.
3. Nobody is put out while standing on a base that's theirs, and no inning has a fourth out.
4. Runners take time to reverse, and never pass each other.
5. Fielders throw at a runner only if the ball can get there first. A tie goes to the runner.
6. A run doesn't count if the runner left early on a catch, or if the third out is a force.
7. Every play ends, with an account that tells only what really happened.
8. An order to everyone never stops or turns a runner who's on the way to a base that they must
   reach or return to.
9. A seed deals the same game from one version to the next.
10. T never sends a runner to or past a base that a teammate ahead needs.
11. Practice never changes the game, or gives away a hit that's still to come.
12. The same set-up, with the same orders at the same times, gives the same account in practice as in
    the game, however often the player went back.
13. Once the game is won, nothing more happens on the field, and the score is 8 to 7.
14. A play that doesn't win the game goes just as it would with no score.
15. A runner whose card says that they're on a base doesn't leave it until they're sent, turned back or
    forced, or have to tag up.
16. A card never says HOME of a winning run that could still be canceled.

## Other rules
These are the ones that neither SPEC.md nor README.md gives.

### Running
- Every ball is fair and stays in the park. There are no errors, leads, steals or infield fly rule.
- Runners who left early start back by themselves at a catch. They can then be told otherwise, and so
  can forced runners.
- A base that was reached while the ball was in the air can be given up until the ball lands. A runner
  who reaches the plate under a fly waits there until then.
- A runner who's touching a base at speed and has to go back stops there first, and sets off 0.05
  seconds later. One who's already past it has to brake.
- A runner stops dead behind a teammate, and can't join one on a base.
- A tag on a forced runner counts as a force. Doubling a runner off doesn't, so an earlier run stands.

### Orders to everyone
- Any T adds a base for a forced runner who has already been sent farther, and G and B drop the
  extras. T's are counted whatever keys come between, but one that's pressed in the guide does nothing
  and isn't counted. In keeping a base free, T goes by where each teammate ahead is going once they've
  had that T themselves. So one who owes a tag-up but was sent on by their own key needs the base that
  they're making for, and one who's left holding between bases needs the base behind them.
- A runner is going back to tag up from the moment that the catch or a key tells them to, even while
  they're slowing down to turn, until they touch the base or their own keys send them on or hold them.
  An order to everyone that leaves them out isn't saved for later.

### Fielding
- Fielders see how runners move, but not their orders. Their timings assume that the way is clear, and
  that a runner who has to turn starts braking at once, even one who could be stopped dead on a base.
- They take a sure out (the ball wins by 1.2 seconds, or they're already in the way) on the lead
  runner, unless there are two out and a sure force. Failing that, they take the best close play. With
  no play on anyone, an outfielder throws ahead of the lead runner, and an infielder runs at anyone
  who's standing off a base.
- A fielder who's after one runner looks at the others only every two seconds after taking the ball,
  or when that runner can't be beaten. The relay looks at everyone.
- A fielder runs at a runner who has to be tagged and is within 50 feet, until a throw would win by
  only 0.3 seconds. After a tag, they take half a second to go after anyone else.
- A wind-up takes 0.3 seconds, or until the receiver can be there. A throw is told and timed from the
  start of its wind-up. If the play ends first, the account says that it was never made.

### The end of a play, and its account
- Short of a third out or a win, a play ends when nobody is left running, or when every runner has
  stayed on a base for three quarters of a second with the ball held in the infield.
- A force could still make the third out while someone is forced, with enough teammates on the bases
  ahead of them to make up the other outs. One who's safe on a base counts, since they can be sent.
  Outs that are made while the winning run waits stand, even a third by a tag.
- A runner who gets home behind a winning run that's waiting "is home, but after the winning run", and
  their card says "Home, but no run".
- After a third out or a win, the account and the cards say "left on base" of everyone who's neither
  out nor home, and name no base. A winning account gives the outs as they then stood, and adds "That
  wins the game." Practice's "In the game" line never adds that.
- A card says "◄ ball" while the fielders are after its runner and that runner isn't safe. It has no
  break while a fielder who has just caught a throw hasn't yet set off.
- The account says that a teammate "drew the defense away" from a run that counts if the fielders were
  after them, and never the scorer, at any time in the four seconds before it. That means running at
  them, racing them to a base, or throwing for them, from the start of the wind-up to the catch. One
  of those that ended exactly four seconds before counts, and one that began at the moment of the run
  doesn't. It names the last teammate who wasn't forced as theirs began, even if a forced runner came
  later. The batter on the way to first is forced.

### Practice
- A play is finished, and can be practiced, from its own account on. P does nothing in the moment
  between the end of the game's play and its account.
- Practice opens afresh each time, at the game's speed. Its hits follow from the seed, the number of
  finished plays and the keys pressed since it opened.
- A set-up is the loaded play's only with the very same hit and outs, and the same player on each base,
  even if it was changed and changed back. A try of it needs the runs that were needed as that play
  began, whether or not that play won. A step past either end, by `[`, `]`, Left or Right, changes
  nothing, even if the set-up was edited.
- U at 0.00s stays in the try, paused.

### Seeds, keys and the terminal
- A seed also fixes which bases are taken as each inning starts. Playing again uses the next seed, and
  the smallest comes after the largest. A seed that isn't an integer is refused, with exit code 2.
- Enter does what Space does, H what `?` does, and `=` what `+` does. A key with Alt does nothing.
  Opening the guide pauses a play, which stays paused when it's closed.
- The game waits while the terminal is smaller than 80 by 24, and ignores what's typed, though Esc
  still quits.
