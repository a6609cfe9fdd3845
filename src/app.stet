// The state of the interface, and what the player can do to it.
import ./bases { Bases, Order, Origin }
import ./game { Game }
import ./play { Play }

// `dead` counts the ticks for which the end of a play has been on the screen.
pub type Phase = ready | live | paused | dead(Size) | account | final

// How long a tick of the game takes. Full speed is the speed of a real game.
pub table Pace | tick: Duration {
  slow         | 140ms
  normal       | 85ms
  full         | 50ms
}

const ticks_to_linger = 18

pub type App {
  seed: Int,
  // The game as it stood before `play`, which is scored once its account has been read.
  pub readonly game: Game,
  pub readonly play: Play,
  pub readonly phase: Phase = :ready,
  pub readonly pace: Pace = :normal,
  pub readonly is_reading_guide: Bool = true,
  // Whether everyone has been sent since this play's ball came down.
  has_sent_all: Bool = false,
}

pub fn App.new(seed: Int) -> App {
  var game = Game.new(seed)
  play = game.next_play()
  App { seed, game, play }
}

pub fn App.is_moving(self) -> Bool { not @is_reading_guide and @phase is :live | :dead(_) }

// A live play stays paused afterward, so that the player can get their bearings.
pub fn App.toggle_guide(edit self) {
  @is_reading_guide = not @is_reading_guide
  if @phase is :live { @phase = :paused }
}

pub fn App.tick(edit self) {
  if @phase is :dead(ticks) {
    @phase = if ticks < ticks_to_linger { :dead(ticks + 1) } else { :account }
  } else if @phase is :live {
    @play.step()
    if @play.is_over() { @phase = :dead(0) }
  }
}

// What Space does.
pub fn App.proceed(edit self) {
  if @is_reading_guide { return @toggle_guide() }
  match @phase {
    :ready | :paused => @phase = :live
    :live => @phase = :paused
    :dead(_) => @phase = :account
    :account => {
      @game.score(@play)
      @has_sent_all = false
      @phase = if @game.result is none { :ready } else { :final }
      if @game.result is none { @play = @game.next_play() }
    }
    :final => self = App { ..App.new(@seed +% 1), pace: @pace, is_reading_guide: false }
  }
}

pub fn App.change_pace(edit self, steps: Int) {
  @pace = Pace.all.get(Int(@pace) + steps) else @pace
}

fn App.is_taking_orders(self) -> Bool { @phase is :live | :paused and not @is_reading_guide }

pub fn App.give_order(edit self, who: Origin, order: Order) {
  if @is_taking_orders() { @play.give_order(who, order) }
}

// Those who are already making for a base that they must reach or return to keep going, so that
// calling everyone back on a fly ball doesn't stop the batter. Once the ball is down, the first
// send is for those who aren't forced, and each further one is for the forced too.
pub fn App.give_order_to_all(edit self, order: Order) {
  spec before = (old @play).bases

  // Nobody is stopped or turned on the way to a base that they must reach or return to.
  claim every who in 0..4 {
    if is_on_way_to_owed_base(before, who) { is_on_way_to_owed_base(@play.bases, who) }
  }

  if not @is_taking_orders() { return }
  is_further_send = order is :send and @has_sent_all
  if order is :send and @play.bases.flight is :down { @has_sent_all = true }

  for who in 0..4 {
    invariant every other in 0..4 {
      if is_on_way_to_owed_base(before, other) { is_on_way_to_owed_base(@play.bases, other) }
    }

    bases = @play.bases
    if bases.entries[who].must_tag_up and bases.runner(who).goal == who { continue }

    has_to_run = bases.is_forced(who) and (who == 0 or bases.flight is :down)
    keeps_going = has_to_run and is_bound_for_next_base(bases, who)
    if keeps_going and bases.runner(who).goal == who + 1 and not is_further_send { continue }
    @give_order(who, order)

    // One who had been sent farther gives up only the extra bases.
    if keeps_going and not is_bound_for_next_base(@play.bases, who) { @give_order(who, :send) }
  }
}

// Going by the base where the ball would put the runner out. Under a fly, only the batter has to
// run.
spec fn is_on_way_to_owed_base(bases: Bases, who: Origin) -> Bool {
  base = bases.base_owed(who) else return false
  goal = bases.runner(who).goal else return false
  if base == who { goal == base } else { goal >= base and (who == 0 or bases.flight is :down) }
}

// Whether the runner has been told to go at least one base beyond where they began.
fn is_bound_for_next_base(bases: Bases, who: Origin) -> Bool {
  bases.runner(who).goal is some(goal) and goal > who
}

// Runs go up on the board when the play is over, since until then a force could cancel them.
pub fn App.runs(self) -> Size {
  if @phase is :dead(_) | :account { @game.runs + @play.bases.runs() } else { @game.runs }
}
