# Reviews

## 2027-01-09, at a8910f4
Times are the play's own, and no orders are given except those named.

### What I tried
- 60,000 games (434,614 plays) with random orders. None panicked, every play ended within 20 seconds
  of the orders' stopping, every throw had its receiver there, and no score went past 8.
- 72,000 games with one or two T's a play, and then one more order at each half second of the plays
  that could win, looking at what happens around the eighth run and who's credited as a decoy.
- 16,000 random bursts of keys through the screen, in the game and in practice, with resizing from 1 by 1
  to 200 by 24 and 80 by 70, and the largest and smallest seeds. None panicked.
- The built program in a terminal: bad seeds, Ctrl-Z and `fg` during a play, a repeating key, 400 by 120,
  keys while it's too small, U twice, and a try of a finished play.

### Bugs
**1. A runner who's held just as they touch a base runs past it, and can be tagged out.** It's rare,
since a stride has to end exactly on the base.
- Input: seed 34, first play. W at 0.50s, S at 3.50s, W twice at 5.15s, and S at 5.90s, as Okafor
  touches second.
- Right answer: he stays on second, and is safe. After that S his card says "On second", and NOTES.md
  says that a runner stops dead at a base. With the S at 5.85s he does, from the same speed, and the
  play ends with everyone safe and nobody out.
- What it did: with no further order he ran eight feet past the base and turned back. "Okafor is
  tagged out at second by the shortstop." at 7.20s, and the play ended "No runs, one out."

### For the owner to decide
**The eighth run waits while a force could be the third out.** This is the open question in NOTES.md,
so it's deliberate, but the ticket says that nobody is put out after that run. Meanwhile the card says
HOME, the top line still says 7, and neither the screen nor the guide says that the win is waiting. With
T's alone, 1,348 of 4,448 wins waited, 587 of them with fewer than two out. None waited over three
seconds, and 8 had an out in the meantime. Holding the batter makes it worse. Each of these has one T at
2.00s in every play:
- An eighth run with one out can be lost. Seed 204, thirteenth play (the ticket's case 4), with A at
  2.50s: Tanaka crosses at 4.05s, Boone is tagged at 4.10s, and Diaz is put out at first at 9.45s. That
  cancels the run, and the ninth inning ends at 7 all.
- A win can still drag on. Seed 112, twelfth play, with A at 2.00s: Okafor crosses at 5.50s with nobody
  out, and the play goes on until Novak is put out at 13.25s.
- A win can still say "side retired". Seed 21, sixteenth play, with A and W at 3.00s, ends "1 run, side
  retired. That wins the game."

Waiting only with two out would end the first two. The third has two out as the run crosses.

## 2027-01-09, at 49e792c
A second look, where the review above didn't go. Times are the play's own, and no orders are given
except those named.

### What I tried
- 300,000 first plays with random use of all fifteen order keys, comparing the account with what the
  fielder with the ball was doing at each tick. Every play ended, and every line fitted under the park.
- README.md's tip of a rundown with a runner on third, in 5,428 plays. It scored him in 2,354.
- The gap that a fielder who's winding up makes no outs. It only helps the player, and nobody scored
  past one who stood at the plate. A wind-up lasted a second or more in 59 of the 300,000 plays.
- The park at six sizes, through 250 plays. The ball never left the picture. A runner or a fielder's
  label is sometimes covered by something else in the same place.
- Scrolling long accounts, after 400 random mixes of P, the guide, Tab, arrows and a terminal that's
  too small. They always scrolled.
- The built program with SIGTERM, SIGINT, SIGQUIT, Ctrl-C, a closed terminal, one that stops reading,
  no terminal, a paste, invalid UTF-8, function keys, NO_COLOR and TERM=dumb. It never hung or
  panicked, and it put the terminal back whenever there still was one.

### Bugs
**1. The credit for drawing the defense overlooks a chase that began over four seconds before the
run.** Only the account's words are wrong, and never the score. NOTES.md gives the credit "if the
fielders went after them, and not the scorer, in the four seconds before it". If that's meant to count
only the moment when a chase starts, NOTES.md should say so, but a real decoy then goes unmentioned.
- Input: seed 117, first play. Q at 4.00s, and E at 4.50s.
- Right answer: "Ruiz crosses the plate! Tanaka drew the defense away." at 8.10s. The shortstop runs at
  Tanaka from 4.05s until he tags him at 6.15s, which is two of those four seconds, and nobody goes
  after Ruiz. The chase did buy the run: without the Q, Ruiz is tagged out at 7.45s.
- What it did: "Ruiz crosses the plate!" and no more. It left out such a credit 171 times in the
  300,000 plays.
- It also goes the other way, 244 times. Seed 409, first play, with R at 0.10s, F at 3.00s and T at
  11.20s, says "Tanaka drew the defense away." of Ruiz's run at 11.90s. But the shortstop ran at Ruiz
  himself from 6.65s to 11.25s, so by that rule nobody gets the credit.

The bug in the review above, of a runner who overruns the base that they're held on, is still there.
