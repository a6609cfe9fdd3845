// The state of the interface, and what the player can do to it.
import ./account { Names }
import ./bases { Order, Origin }
import ./game { Game, Player }
import ./play { Move, Play }
import ./practice { Change, Finished, Practice, played }

// `dead` counts the ticks for which the end of a play has been on the screen.
pub type Phase = ready | live | paused | dead(Size) | account | final

// How long a tick of the game takes. Full speed is the speed of a real game.
pub table Pace | tick: Duration {
  slow         | 140ms
  normal       | 85ms
  full         | 50ms
}

const ticks_to_linger = 18

// Where the player left the game to practice.
data Bookmark { play: Play, phase: Phase, pace: Pace }

// A spell in practice, with the way back to the game.
data Detour { practice: Practice, bookmark: Bookmark }

pub type App {
  pub readonly seed: Int,
  // The game as it stood before its play, which is scored once the account has been read.
  pub readonly game: Game,
  finished: List<Finished> = [],
  // The play on the screen. In practice it's a try, and the phase is `ready` at the set-up.
  pub readonly play: Play,
  pub readonly phase: Phase = :ready,
  pub readonly pace: Pace = :normal,
  pub readonly is_reading_guide: Bool = true,
  detour: Detour? = none,
}
  claim if @phase is :final { @detour is none }
  // However often it went back, a try is just what its set-up and the moves that stand would make.
  claim if @detour is some(Detour { practice, .. }) {
    identical(played(practice.setup, practice.runs_to_win(), practice.moves), some(@play))
  }
  // Nothing that's done in practice, or on the way in or out, changes the game or the place in it.
  claim every method {
    if old @detour is not none or @detour is not none {
      @seed == old @seed
        and identical(@game, old @game)
        and identical(@finished, old @finished)
        and identical(@place_in_game(), (old self).place_in_game())
    }
  }

spec fn App.place_in_game(self) -> Bookmark {
  @detour?.bookmark else Bookmark { play: @play, phase: @phase, pace: @pace }
}

pub fn App.new(seed: Int) -> App {
  var game = Game.new(seed)
  play = game.next_play()
  App { seed, game, play }
}

pub fn App.is_practicing(self) -> Bool { @detour is not none }

pub fn App.practice(self) -> read Practice? { @detour?.practice }

// The batter of the play on the screen, and then whoever began it on first, second and third.
pub fn App.players(self) -> [Player?; 4] {
  (@practice()?.setup.offense else @game.offense).players()
}

pub fn App.names(self) -> Names { names_of(@players()) }

fn names_of(players: [Player?; 4]) -> Names {
  var names: Names = ["", "", "", ""]
  for who, player in players { names[who] = player?.title else "" }
  names
}

pub fn App.is_moving(self) -> Bool { not @is_reading_guide and @phase is :live | :dead(_) }

// A live play stays paused afterward, so that the player can get their bearings.
pub fn App.toggle_guide(edit self) {
  @is_reading_guide = not @is_reading_guide
  if @phase is :live { @phase = :paused }
}

fn App.make(edit self, move: Move) {
  @play = @play.after(move)
  if edit @detour is some(Detour { practice, .. }) { practice.record(move) }
}

pub fn App.tick(edit self) {
  if @phase is :dead(ticks) {
    @phase = if ticks < ticks_to_linger { :dead(ticks + 1) } else { :account }
  } else if @phase is :live {
    @make(:step)
    if @play.is_over() { @finish_play() }
  }
}

fn App.finish_play(edit self) {
  @phase = :dead(0)
  if not @is_practicing() {
    @finished.push(Finished { setup: @game.setup(@play.hit), ending: @play.bases })
  }
}

// What Space does.
pub fn App.proceed(edit self) {
  if @is_reading_guide { return @toggle_guide() }
  match @phase {
    :ready | :paused => @phase = :live
    :live => @phase = :paused
    :dead(_) => @phase = :account
    :account => if edit @detour is some(Detour { practice, .. }) {
      @play = practice.begin_try()
      @phase = :ready
    } else {
      @game.score(@play)
      @phase = if @game.result is none { :ready } else { :final }
      if @game.result is none { @play = @game.next_play() }
    }
    :final => self = App { ..App.new(@seed +% 1), pace: @pace, is_reading_guide: false }
  }
}

pub fn App.can_toggle_practice(self) -> Bool {
  not @is_reading_guide and (@is_practicing() or @phase is :ready | :account | :final)
}

// What P does.
pub fn App.toggle_practice(edit self) {
  if not @can_toggle_practice() { return }
  if @detour?.bookmark is some(Bookmark { play, phase, pace }) {
    self = App { ..self, play, phase, pace, detour: none }
  } else {
    bookmark = Bookmark { play: @play, phase: @phase, pace: @pace }
    var practice = Practice.new(@seed, @game, @finished)
    play = practice.begin_try()
    self = App { ..self, play, phase: :ready, detour: Detour { practice, bookmark } }
  }
}

// The play and its names, if practice was opened from the game's account of it.
pub fn App.account_left_open(self) -> (Play, Names)? {
  bookmark = try @detour?.bookmark
  if bookmark.phase is :account { (bookmark.play, names_of(@game.offense.players())) } else { none }
}

pub fn App.is_setting_up(self) -> Bool {
  not @is_reading_guide and @is_practicing() and @phase is :ready
}

pub fn App.change_setup(edit self, change: Change) {
  if @is_setting_up() and edit @detour is some(Detour { practice, .. }) {
    practice.change(change)
    @play = practice.begin_try()
  }
}

pub fn App.can_go_back(self) -> Bool {
  not @is_reading_guide and @is_practicing() and @phase is not :ready
}

// What U does.
pub fn App.go_back(edit self) {
  if @can_go_back() and edit @detour is some(Detour { practice, .. }) {
    @play = practice.go_back(@play.tick)
    @phase = :paused
  }
}

pub fn App.change_pace(edit self, steps: Int) {
  @pace = Pace.all.get(Int(@pace) + steps) else @pace
}

fn App.is_taking_orders(self) -> Bool { @phase is :live | :paused and not @is_reading_guide }

pub fn App.give_order(edit self, who: Origin, order: Order) {
  if @is_taking_orders() { @make(:order(who, order)) }
}

pub fn App.give_order_to_all(edit self, order: Order) {
  if @is_taking_orders() { @make(:order_to_all(order)) }
}

// Runs go up on the board when the play is over, since until then a force could cancel them.
pub fn App.runs(self) -> Size {
  require not @is_practicing()

  if @phase is :dead(_) | :account { @game.runs + @play.bases.runs() } else { @game.runs }
}
