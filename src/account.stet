// Puts a play into words.
import ./attention { Pursuit }
import ./ball { Grip }
import ./bases { Bases, Origin }
import ./choice { Race }
import ./field { base_name, to_base }
import ./fielders { Position, Throw }
import ./play { Event, Happening, Out, Play }
import ./runner { Base, Spot, leg, ticks_per_second }

// The runners' names, by where they began the play.
pub type Names = [Text; 4]

// About how many ticks it takes to get home from third.
const time_for_last_leg = 80

pub type Tone = plain | good | bad

pub data Line { tick: Size, text: Text, tone: Tone = :plain }

// Everything that has happened so far, in order.
pub fn story(play: Play, names: Names) -> List<Line> {
  var lines: List<Line> = [Line { tick: 0, text: "{names[0]} hits {play.hit.description()}." }]
  for happening in play.log {
    var text = capitalized(unmade_throw(play, happening) else sentence(happening.event, names))
    if happening.event is :scored(scorer)
        and play.bases.ruling_on_run(scorer) is :counts | :waiting
        and decoy(play.pursuits(), scorer, happening.tick) is some(who) {
      text.add(" {names[who]} drew the defense away.")
    }

    lines.push(Line { tick: happening.tick, text, tone: tone_of(happening.event) })
  }

  lines
}

// A throw is logged when its wind-up starts, so the play can end before the ball is let go.
fn unmade_throw(play: Play, happening: Happening) -> Text? {
  :threw(by, throw, _, _) = happening.event else return none
  :held(Grip { plan: :wind_up(_), until, .. }) = play.ball else return none
  is_too_late = play.is_over() and happening.tick + throw.wind_up == until
  if is_too_late { "{by.title} winds up for a throw that's never made." } else { none }
}

// The last teammate that the fielders were after while the run that scored at `tick` was on its
// way. One who was forced as that began had no choice but to run, and so isn't a decoy. Runners
// move before the ball does, so what began at `tick` came after the run.
fn decoy(pursuits: [Pursuit], scorer: Origin, tick: Size) -> Origin? {
  recent = pursuits.filter(each => each.from < tick and each.until + time_for_last_leg >= tick)
  if recent.any(each => each.who == scorer) { return none }
  recent.last_where(each => not each.was_forced)?.who
}

// Where each runner ended up, lead runner first, and what the play was worth.
pub fn summary(play: Play, names: Names) -> Text {
  require play.is_over()

  var sentences = List<Text>()
  for who in reverse 0..4 {
    fate = play.bases.fate(who) else continue
    sentences.push(match fate {
      // A third out or a win can catch a runner anywhere, and not only on their assigned base.
      :safe(_) if play.bases.is_cut_short() => "{names[who]} is left on base."
      :safe(base) => "{names[who]} is safe at {base_name(base)}."
      :out => "{names[who]} is out."
      :home => match play.bases.ruling_on_run(who) {
        :counts => "{names[who]} is home."
        :waiting => panic("no run is waiting once the play is over")
        :canceled => "{names[who]} is home, but a force for the third out cancels the run."
        :too_late => "{names[who]} is home, but after the winning run."
      }
    })
  }

  sentences.push(outcome(play.bases))
  if play.bases.is_won() { sentences.push("That wins the game.") }
  sentences.join(" ")
}

// Such as "1 run, one out."
pub fn outcome(ending: Bases) -> Text {
  runs = ending.runs()
  scored = if runs == 0 { "No runs" } else { runs.with_noun("run", "runs") }
  "{scored}, {outs_phrase(ending.outs)}."
}

pub table outs_phrase(outs: bases.Outs) -> Str {
  0 => "nobody out"
  1 => "one out"
  2 => "two out"
  3 => "side retired"
}

pub fn seconds(ticks: Size) -> Text { "{(F64(ticks) / F64(ticks_per_second)).to_fixed(2)}s" }

fn tone_of(event: Event) -> Tone {
  if event is :scored(_) {
    :good
  } else if event is :caught(_) | :put_out(_, _, _) {
    :bad
  } else {
    :plain
  }
}

fn sentence(event: Event, names: Names) -> Text {
  match event {
    :caught(by) => "{by.title} makes the catch, and {names[0]} is out."
    :fielded(by) => "{by.title} picks it up."
    :threw(by, throw, base, some(race)) =>
      "{throwing(by, throw, base)} for {names[race.who]} {timing(race)}."
    :threw(by, throw, base, none) => "with no play on anyone, {throwing(by, throw, base)}."
    :carried(by, race) => "{by.title} races {names[race.who]} {to_base(race.base)} {timing(race)}."
    :chased(by, who) => "{by.title} runs at {names[who]}."
    :reversed(who, base) => "{names[who]} turns around and makes for {base_name(base)}."
    :put_out(by, who, out) => putting_out(by, names[who], out)
    :scored(who) => "{names[who]} crosses the plate!"
  }
}

fn throwing(by: Position, throw: Throw, base: Base) -> Text {
  "{by.title} {if throw.is_relay { "relays" } else { "throws" }} {to_base(base)}"
}

fn timing(race: Race) -> Text {
  "(ball {seconds(race.ball_time)}, runner {seconds(race.runner_time)})"
}

fn putting_out(by: Position, name: Str, out: Out) -> Text {
  match out {
    :forced(1) => "{name} is put out at first by {by.title}."
    :forced(base) => "{name} is forced out at {base_name(base)} by {by.title}."
    :doubled_off(base) => "{name} left early, and is doubled off {base_name(base)} by {by.title}."
    :tagged(spot) => "{name} is tagged out {place(spot)} by {by.title}."
  }
}

fn place(spot: Spot) -> Text {
  nearest = (spot + leg / 2) / leg
  if (spot - nearest * leg).abs() <= leg / 8 { return "at {base_name(nearest)}" }
  "between {base_name(spot / leg)} and {base_name(spot / leg + 1)}"
}

fn capitalized(text: Str) -> Text { text[..1].upper_ascii() + text[1..] }
