# Notes

## Rules that must always hold
1. Every runner ends the play safe on a separate base, out or home.
2. A runner is forced onward only while the batter and the runners behind require it.
3. Nobody is put out while standing on a base that's theirs, and no inning has a fourth out.
4. Runners take time to reverse, and never pass each other.
5. Fielders throw at a runner only if the ball can get there first. A tie goes to the runner.
6. A run doesn't count if the runner left early on a catch, or if the third out is a force.
7. Every play ends, with an account that tells only what really happened.
8. An order to everyone never stops or turns a runner who's on the way to a base that they must
   reach or return to.
9. A seed deals the same game from one version to the next.
10. T never sends a runner to or past a base that a teammate ahead needs.
11. Practice never changes the game, or gives away a hit that's still to come.
12. The same set-up, with the same orders at the same times, gives the same account in practice as in
    the game, however often the player went back.
13. Once the game is won, nothing more happens on the field, and the score is 8 to 7.
14. A play that doesn't win the game goes just as it would with no score.
15. A runner whose card says that they're on a base doesn't leave it until they're sent, turned back or
    forced, or have to tag up.
16. A card never says HOME of a winning run that could still be canceled.

## Other rules
- Every inning starts with the two previous batters on base. Runners stay on base between plays.
- The game ends at the winning run, which is the eighth, in any inning. Otherwise it ends after the
  ninth, when it can be a tie. The tying run doesn't end a play.
- The winning run waits while a force could still make the third out, with any number out. Outs that
  are made in the meantime stand, even a third by a tag.
- A force could still make the third out while someone is forced, with enough teammates on the bases
  ahead of them to make up the other outs. One who's safe on a base counts, since they can be sent.
- A runner who gets home behind a winning run that's waiting on a force "is home, but after the winning
  run". Their card says "Home, but no run", and nobody is credited with drawing the defense for them.
- A seed also fixes which bases are taken as each inning starts. Playing again uses the next seed.
- Every ball is fair and stays in the park. There are no errors, leads, steals or infield fly rule.
- Forced runners set off by themselves when the ball lands, and runners who left early start back at
  a catch. Either can then be told otherwise.
- Any T adds a base for a forced runner who has already been sent farther, unless a teammate needs
  it. G and B drop the extras.
- T goes by where each teammate ahead is going once they've had that T themselves. One who owes a
  tag-up but was sent on by their own key needs the base that they're making for, not the one they owe.
  One who's holding between bases, and whom T leaves out, needs the base behind them.
- The T's of a play are counted whatever keys come between. One that's pressed while the guide is
  open does nothing, and isn't counted.
- An order to everyone leaves out a runner who has been told to go back to tag up, by the catch or by
  a key, even while they're slowing down to turn. It isn't saved for later. It applies again once
  they've touched the base, or have been sent on or held by their own keys.
- A runner never gives up a base, unless it was reached while the ball was in the air or before
  tagging up. One who reaches the plate under a fly waits there until it lands.
- A runner who reaches or is touching a base stops dead there, unless they're bound for a base beyond
  it. One who has to go back from there starts a tick later. One who's already past it has to brake.
- A runner stops dead behind a teammate, and can't join one on a base.
- Fielders' timings assume that the way is clear, and that a runner who has to turn starts braking at
  once, even one who's crossing a base and could still be stopped dead on it.
- A tag on a forced runner counts as a force. Doubling a runner off doesn't, so an earlier run stands.
- Fielders see how runners move, but not their orders. They take a sure out (the ball wins by 1.2
  seconds, or they're already in the way) on the lead runner, or with two out a sure force. Failing
  that, they take the best close play.
- A fielder who's after one runner looks at the others only every two seconds after taking the ball,
  or when that runner can't be beaten. The relay looks at everyone.
- A fielder runs at a runner who has to be tagged and is within 50 feet, until a throw would win by
  only 0.3 seconds. After a tag, they take half a second to go after anyone else.
- A wind-up takes 0.3 seconds, or until the receiver can be there, and no out is made during it. A
  throw is told and timed from the start of its wind-up. If the play ends first, the account says
  that it was never made.
- With no play on anyone, an outfielder throws ahead of the lead runner, and an infielder runs at
  anyone who's standing off a base.
- A play ends at the third out, when the game is won, when nobody is left running, or when every runner
  has stayed on a base for three quarters of a second with the ball held in the infield.
- Runners move before the ball does, so a throw or an out that's due at the very moment of the winning
  run is never made.
- After a third out or a win, the account and the cards say "left on base" of everyone who's neither
  out nor home, and name no base. A winning account gives the outs as they then stood, and adds "That
  wins the game." The "In the game" line never adds that.
- The fielders are after a runner for as long as one of them is running at that runner or racing them
  to a base, and from the start of the wind-up of a throw for that runner until it's caught.
- The account says that a teammate "drew the defense away" from a run if the fielders were after
  them, and never the scorer, at any time in the four seconds before it. A chase, race or throw that
  ended exactly four seconds before counts, and one that began at the moment of the run doesn't. It
  names the last teammate who wasn't forced as theirs began, even if a forced runner came later. The
  batter on the way to first is forced. If a force then cancels the run, the credit goes too.
- A play is finished, and can be practiced, from its own account on. P does nothing in the moment
  between the end of the game's play and its account.
- Practice opens afresh each time. Its hits follow from the seed, the number of finished plays and the
  keys pressed since it opened.
- Practice starts at the game's speed, and a speed that's chosen there doesn't carry back.
- A try can win the game only while its set-up equals the loaded play's, even if it was changed and
  changed back. It needs the runs that were needed as that play began, whether or not that play won.
- A step past either end, by `[`, `]`, Left or Right, changes nothing, even if the set-up was edited.
- A set-up equals the loaded play's only with the very same hit, and the same player on each base.
- U at 0.00s stays in the try, paused, and forgets the orders given at 0.00s.
- Enter does what Space does, H what `?` does, and `=` what `+` does. A key with Alt does nothing.
- The game waits while the terminal is smaller than 80 by 24.
