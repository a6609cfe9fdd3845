// Random plays with random orders. Some tests name a seed, so each family has to go on drawing its
// numbers in the same order.
import random { Rng }
import ./bases { Order }
import ./fielders { random_arms }
import ./helpers { Cue, Script, at, average_runners_on }
import ./hit { Hit }
import ./runner { Speed }

pub type Family = scramble | dash_from_third | free_for_all | late_break

pub fn random_play(family: Family, seed: Int) -> Script {
  var rng = random.new(seed)
  match family {
    :scramble => scramble(edit rng)
    :dash_from_third => dash_from_third(edit rng)
    :free_for_all => free_for_all(edit rng)
    :late_break => late_break(edit rng)
  }
}

// The seeds take turns to be a scramble, a dash from third and a free-for-all.
pub fn random_play_by_turns(seed: Int) -> Script {
  families: [Family; 3] = [:scramble, :dash_from_third, :free_for_all]
  random_play(families[seed % 3], seed)
}

fn random_speed(edit rng: Rng) -> Speed { rng.between(110, 150) }

// Any situation, and up to half a minute of any orders.
fn scramble(edit rng: Rng) -> Script {
  var tick = 0, cues = List<Cue>()
  orders: [Order; 4] = [:send, :send, :hold, :turn_back]
  for _ in 0..rng.below(60) {
    tick += rng.below(20)
    cues.push(at(tick, rng.below(4), orders[rng.below(4)]))
  }

  var on_base: [Speed?; 3] = [none; 3]
  for edit speed in on_base {
    if rng.chance(0.6) { speed = random_speed(edit rng) }
  }

  outs = rng.below(3)
  batter = random_speed(edit rng)
  hit = Hit.random(edit rng)
  Script { hit, outs, batter, on_base, arms: random_arms(edit rng), cues }
}

// A random hit with a lone runner on third, who goes soon after it's caught or lands. Unlike a
// scramble, it often ends with a run, whatever the fielders are in the middle of.
fn dash_from_third(edit rng: Rng) -> Script {
  hit = Hit.random(edit rng)
  batter = random_speed(edit rng)
  third = random_speed(edit rng)
  arms = random_arms(edit rng)
  dash = at(hit.hang + rng.below(10), 3, :send)
  Script { hit, outs: 0, batter, on_base: [none, none, third], arms, cues: [dash] }
}

// A random hit with the bases loaded, where everyone is sent farther and the batter may stop short
// of first. Runs often score while the fielders go after teammates, whether they're forced or not.
fn free_for_all(edit rng: Rng) -> Script {
  hit = Hit.random(edit rng)
  var cues = List.filled_by(4, who => at(hit.hang + rng.below(40), who, :send))
  if rng.chance(0.5) { cues.push(at(rng.below(70), 0, :turn_back)) }
  Script { hit, outs: rng.below(3), on_base: average_runners_on([1, 2, 3]), cues }
}

// A random hit with a runner on third, who may take a lead, and breaks for home soon after the
// fielders go after somebody. That began about four seconds before the run, and may still be going
// on.
fn late_break(edit rng: Rng) -> Script {
  hit = Hit.random(edit rng)
  outs = rng.below(2)
  occupied = [1, 2, 3].filter(base => base == 3 or rng.chance(0.5))
  var script = Script { hit, outs, on_base: average_runners_on(occupied) }
  for who in 0..3 {
    sent = hit.hang + rng.below(60)
    script.cues += [at(sent, who, :send), at(sent + rng.below(120), who, :turn_back)]
  }

  if rng.chance(0.3) {
    script.cues += [at(hit.hang, 3, :send), at(hit.hang + rng.below(60), 3, :hold)]
  }

  for_runners = script.ending().log.filter(each => {
    each.event is :threw(_, _, _, some(_)) | :carried(_, _) | :chased(_, _)
  })

  if rng.choice(for_runners) is some(began) {
    script.cues.push(at(began.tick + rng.below(50), 3, :send))
  }

  script
}
