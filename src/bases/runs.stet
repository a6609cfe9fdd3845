// Which runs count, and when they win the game.
part of bases

// What has become of the run of a runner who's home.
pub type Ruling =
  | counts
  // It's the winning run, and a force could still cancel it.
  | waiting
  // The third out was a force.
  | canceled
  // It followed the winning run home, while that was waiting.
  | too_late

pub fn Bases.ruling_on_run(self, who: Origin) -> Ruling {
  require @entries[who].status is :home

  if @ended_by_force { return :canceled }
  needed = @runs_to_win else return :counts

  // Nobody passes a teammate, so the lead runner's run came first.
  nth_run = @entries[who..].count(entry => entry.status is :home)
  if nth_run > needed { return :too_late }
  if nth_run == needed and not @is_won() { :waiting } else { :counts }
}

// How many runs count or are waiting.
pub fn Bases.runs(self) -> Size {
  if @ended_by_force { return 0 }
  home = @entries.count(entry => entry.status is :home)
  if @runs_to_win is some(needed) { min(home, needed) } else { home }
}

// Each runner who got home is a run, up to the winning one if there's a score.
pub spec fn runs_unless_canceled(bases: Bases) -> Int {
  got_home = bases.entries.count(entry => entry.status is :home)
  min(got_home, bases.runs_to_win else got_home)
}

// The winning run has to wait for as long as a force could cancel it.
pub fn Bases.is_won(self) -> Bool {
  spec has_the_runs = @runs_to_win is some(needed)
    and not @ended_by_force
    and @entries.count(entry => entry.status is :home) >= needed
  spec still_running = @entries.count(entry => entry.status is :running)
  spec is_anyone_forced = any who in 0..4 { must_advance(@entries, who) }
  claim if result {
    has_the_runs and not @can_end_by_force() and not (@outs == 2 and is_anyone_forced)
  }

  claim if has_the_runs and (not is_anyone_forced or @outs == 3 or @outs + still_running < 3) {
    result
  }

  @runs_to_win == @runs() and not @can_end_by_force()
}

// Whether a force could still make the third out. An out behind a runner lifts their force, so the
// outs before theirs would have to be on teammates ahead.
fn Bases.can_end_by_force(self) -> Bool {
  @outs < 3 and [0, 1, 2, 3].any(who => {
    @is_forced(who) and @outs + @entries[who..].count(entry => entry.status is :running) >= 3
  })
}

// So an account never has to tell of a run that's still waiting.
pub proof fn no_run_is_left_waiting(bases: Bases, who: Origin) {
  require bases.is_settled() and bases.entries[who].status is :home
  claim bases.ruling_on_run(who) != :waiting
}
