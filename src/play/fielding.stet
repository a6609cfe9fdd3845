// What the fielder with the ball does at each tick: makes any outs that are within reach, and then
// acts on what tactics.stet decides.
part of play

// In ticks.
const time_to_recover_from_tag = 10

fn Play.use_ball(edit self, grip: Grip) {
  claim if is_log_true(old @log, old @bases) { is_log_true(@log, @bases) }

  if grip.plan is :wind_up(throw) {
    if @tick == grip.until {
      @ball = :thrown(Toss { throw, from: @defense.point(grip.by), released: @tick })
    }

    return
  }

  has_tagged = @make_outs(grip)
  if has_tagged { return @gather(grip, time_to_recover_from_tag) }
  if not @bases.is_cut_short() and @tick >= grip.until { @decide(grip) }
}

// On taking the ball or making a tag, a fielder needs a moment before going after anyone.
fn Play.gather(edit self, grip: Grip, ticks: Size) {
  @defense.pull_up(grip.by)
  @attention.break_off(@tick)
  @ball = :held(Grip { ..grip, plan: :look, until: @tick + ticks })
}

// Lead runners come first, while the force on them still holds. Returns whether there was a tag.
fn Play.make_outs(edit self, grip: Grip) -> Bool {
  claim if is_log_true(old @log, old @bases) { is_log_true(@log, @bases) }

  // Only a runner who was exposed is put out.
  claim every who in 0..4 {
    if (old @bases).is_running(who) and not @bases.is_running(who) {
      is_exposed(old self, grip, who)
    }
  }

  // An out on a teammate behind saves nobody. Only one ahead that ends the play does.
  claim every who in 0..4 {
    if is_exposed(old self, grip, who) and @bases.is_running(who) {
      @bases.is_cut_short() and @bases.entries[..who] == (old @bases).entries[..who]
    }
  }

  var has_tagged = false
  for who in reverse 0..4 {
    out = @out_in_reach(grip, who) else continue
    if not @bases.put_out(who) { continue }
    @record(:put_out(grip.by, who, out))
    if out is :tagged(_) { has_tagged = true }
  }

  has_tagged
}

// The runner isn't safe, and the fielder can touch the base that they owe, or has had time to get
// the glove down and can touch them.
spec fn is_exposed(play: Play, grip: Grip, who: Origin) -> Bool {
  holder = play.defense.point(grip.by)
  can_touch_base =
    play.bases.base_owed(who) is some(base) and holder.distance_to(base_point(base)) <= reach
  can_tag = play.tick >= grip.since + tag_time
    and holder.distance_to(path_point(play.bases.runner(who).spot)) <= reach
  play.bases.is_running(who) and not play.bases.is_safe(who) and (can_touch_base or can_tag)
}

fn Play.out_in_reach(self, grip: Grip, who: Origin) -> Out? {
  holder = @defense.point(grip.by)
  if @bases.base_owed(who) is some(base) and holder.distance_to(base_point(base)) <= reach {
    return if @bases.is_forced(who) { :forced(base) } else { :doubled_off(base) }
  }

  spot = @bases.runner(who).spot
  if @tick >= grip.since + tag_time and holder.distance_to(path_point(spot)) <= reach {
    :tagged(spot)
  } else {
    none
  }
}

fn Play.decide(edit self, grip: Grip) {
  claim @bases == old @bases
  claim every who in 0..4 {
    every status: Status { endings(@log, who, status) == endings(old @log, who, status) }
  }

  match tactics.decide(@bases, @defense, grip, @quarry(), @tick) {
    :stand => @stand(grip)
    :chase(who) => @chase(grip, who)
    :race(race, ticks) => @race(grip, race, ticks)
    :carry_in(base) => @carry_in(grip, base)
    :throw(throw, base, race) => @wind_up(grip, throw, base, race)
  }
}

fn Play.stand(edit self, grip: Grip) {
  @defense.pull_up(grip.by)
  @adopt(grip, :look, none, 1)
}

fn Play.chase(edit self, grip: Grip, who: Origin) {
  if @is_change(grip, :chase, who) { @record(:chased(grip.by, who)) }
  @defense.leave_post(grip.by, path_point(@bases.runner(who).spot))
  @adopt(grip, :chase, who, 1)
}

fn Play.race(edit self, grip: Grip, race: Race, ticks: Size) {
  // The account tells of each run to a base once. So a fielder who's already on the way there, and
  // now races another runner, begins a new pursuit but gets no new line.
  if grip.plan != :carry(race.base) { @record(:carried(grip.by, race)) }
  @defense.leave_post(grip.by, base_point(race.base))
  @adopt(grip, :carry(race.base), race.who, ticks)
}

fn Play.carry_in(edit self, grip: Grip, base: Base) {
  @defense.leave_post(grip.by, base_point(base))
  @adopt(grip, :carry(base), none, 1)
}

fn Play.wind_up(edit self, grip: Grip, throw: Throw, base: Base, race: Race?) {
  // A throw at a runner goes to their base, and only if the ball is timed to get there first.
  proved require if race is some(run) { run.base == base and run.ball_time < run.runner_time }

  @record(:threw(grip.by, throw, base, race))
  @defense.pull_up(grip.by)
  @adopt(grip, :wind_up(throw), race?.who, throw.wind_up)
}

// Every decision ends here, so this is the one place where a pursuit begins.
fn Play.adopt(edit self, grip: Grip, plan: Plan, quarry: Origin?, ticks: Size) {
  match quarry {
    none => @attention.give_up(@tick)
    some(who) => if @is_change(grip, plan, who) {
      @attention.pursue(who, @bases.is_forced(who), @tick)
    }
  }

  @ball = :held(Grip { ..grip, plan, until: @tick + ticks })
}

// Whether this is anything but going on after the same runner in the same way.
fn Play.is_change(self, grip: Grip, plan: Plan, who: Origin) -> Bool {
  grip.plan != plan or @quarry() != who
}
