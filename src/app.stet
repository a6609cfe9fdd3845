// The state of the interface, and what the player can do to it.
import ./bases { Order, Origin }
import ./game { Game }
import ./play { Play }

// `dead` counts the ticks for which the end of a play has been on the screen.
pub type Phase = ready | live | paused | dead(Size) | account | final

// How long a tick of the game takes. Full speed is the speed of a real game.
pub table Pace | tick: Duration {
  slow         | 140ms
  normal       | 85ms
  full         | 50ms
}

const ticks_to_linger = 18

pub type App {
  seed: Int,
  // The game as it stood before `play`, which is scored once its account has been read.
  pub readonly game: Game,
  pub readonly play: Play,
  pub readonly phase: Phase = :ready,
  pub readonly pace: Pace = :normal,
  pub readonly is_reading_guide: Bool = true,
}

pub fn App.new(seed: Int) -> App {
  var game = Game.new(seed)
  play = game.next_play()
  App { seed, game, play }
}

pub fn App.is_moving(self) -> Bool { not @is_reading_guide and @phase is :live | :dead(_) }

// A live play stays paused afterward, so that the player can get their bearings.
pub fn App.toggle_guide(edit self) {
  @is_reading_guide = not @is_reading_guide
  if @phase is :live { @phase = :paused }
}

pub fn App.tick(edit self) {
  if @phase is :dead(ticks) {
    @phase = if ticks < ticks_to_linger { :dead(ticks + 1) } else { :account }
  } else if @phase is :live {
    @play.step()
    if @play.is_over() { @phase = :dead(0) }
  }
}

// What Space does.
pub fn App.proceed(edit self) {
  if @is_reading_guide { return @toggle_guide() }
  match @phase {
    :ready | :paused => @phase = :live
    :live => @phase = :paused
    :dead(_) => @phase = :account
    :account => {
      @game.score(@play)
      @phase = if @game.result is none { :ready } else { :final }
      if @game.result is none { @play = @game.next_play() }
    }
    :final => self = App { ..App.new(@seed +% 1), pace: @pace, is_reading_guide: false }
  }
}

pub fn App.change_pace(edit self, steps: Int) {
  @pace = Pace.all.get(Int(@pace) + steps) else @pace
}

fn App.is_taking_orders(self) -> Bool { @phase is :live | :paused and not @is_reading_guide }

pub fn App.give_order(edit self, who: Origin, order: Order) {
  if @is_taking_orders() { @play.give_order(who, order) }
}

pub fn App.give_order_to_all(edit self, order: Order) {
  if @is_taking_orders() { @play.give_order_to_all(order) }
}

// Runs go up on the board when the play is over, since until then a force could cancel them.
pub fn App.runs(self) -> Size {
  if @phase is :dead(_) | :account { @game.runs + @play.bases.runs() } else { @game.runs }
}
