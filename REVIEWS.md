# Reviews

## 2027-01-09, at a8910f4
Times are the play's own, and no orders are given except those named.

### What I tried
- 60,000 games (434,614 plays) with random orders. None panicked, every play ended within 20 seconds
  of the orders' stopping, every throw had its receiver there, and no score went past 8.
- 72,000 games with one or two T's a play, and then one more order at each half second of the plays
  that could win, looking at what happens around the eighth run and who's credited as a decoy.
- 16,000 random bursts of keys through the screen, in the game and in practice, with resizing from 1 by 1
  to 200 by 24 and 80 by 70, and the largest and smallest seeds. None panicked.
- The built program in a terminal: bad seeds, Ctrl-Z and `fg` during a play, a repeating key, 400 by 120,
  keys while it's too small, U twice, and a try of a finished play.

### Bugs
**1. A runner who's held just as they touch a base runs past it, and can be tagged out.** It's rare,
since a stride has to end exactly on the base.
- Input: seed 34, first play. W at 0.50s, S at 3.50s, W twice at 5.15s, and S at 5.90s, as Okafor
  touches second.
- Right answer: he stays on second, and is safe. After that S his card says "On second", and NOTES.md
  says that a runner stops dead at a base. With the S at 5.85s he does, from the same speed, and the
  play ends with everyone safe and nobody out.
- What it did: with no further order he ran eight feet past the base and turned back. "Okafor is
  tagged out at second by the shortstop." at 7.20s, and the play ended "No runs, one out."

### For the owner to decide
**The eighth run waits while a force could be the third out.** This is the open question in NOTES.md,
so it's deliberate, but the ticket says that nobody is put out after that run. Meanwhile the card says
HOME, the top line still says 7, and neither the screen nor the guide says that the win is waiting. With
T's alone, 1,348 of 4,448 wins waited, 587 of them with fewer than two out. None waited over three
seconds, and 8 had an out in the meantime. Holding the batter makes it worse. Each of these has one T at
2.00s in every play:
- An eighth run with one out can be lost. Seed 204, thirteenth play (the ticket's case 4), with A at
  2.50s: Tanaka crosses at 4.05s, Boone is tagged at 4.10s, and Diaz is put out at first at 9.45s. That
  cancels the run, and the ninth inning ends at 7 all.
- A win can still drag on. Seed 112, twelfth play, with A at 2.00s: Okafor crosses at 5.50s with nobody
  out, and the play goes on until Novak is put out at 13.25s.
- A win can still say "side retired". Seed 21, sixteenth play, with A and W at 3.00s, ends "1 run, side
  retired. That wins the game."

Waiting only with two out would end the first two. The third has two out as the run crosses.
