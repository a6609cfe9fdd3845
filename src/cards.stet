// The cards beside the park: what each runner is doing and has to do, and their keys.
import extra/term_ui as ui
import extra/tui { Run, Style }
import ./bases { Bases, Origin }
import ./controls { Keys, badge_style, color_of, keys_for, keys_for_all }
import ./field { base_name, to_base }
import ./game { Player }
import ./play { Play }
import ./runner { Runner, leg }

const width = 29

// How many cells of a card's track stand for the way from one base to the next.
const track_cells = 18

const dim = Style { dim: true }
const urgent = Style { color: :red, bold: true }
const forced = Style { color: :yellow, bold: true }

pub fn show(play: Play, players: [Player?; 4]) {
  ui.column(width: :fixed(width), () => {
    for who in reverse 0..4 {
      if players[who] is some(player) { card(play, who, player) }
    }

    ui.spacer()
    ui.label("Everyone")
    key_line(keys_for_all, Style { bold: true })
    ui.label("Arms: + strong, - weak", style: dim)
  })
}

fn card(play: Play, who: Origin, player: Player) {
  ui.column(height: :fixed(4), () => {
    ui.styled_text(
      [
        Run { text: " {keys_for(who).send} ", style: badge_style(who) },
        Run { text: " {player.title}", style: Style { bold: true } },
        Run { text: legs(player), style: dim },
        Run { text: if is_hunted(play, who) { "  ◄ ball" } else { "" }, style: urgent },
      ],
      wraps: false,
    )
    ui.styled_text([status(play, who)], wraps: false)

    if play.bases.is_running(who) and not play.is_over() {
      ui.label("    {track(play.bases.runner(who))}")
      key_line(keys_for(who), Style { color: color_of(who), bold: true })
    }
  })
}

fn legs(player: Player) -> Str {
  if player.speed >= 138 { " (fast)" } else if player.speed <= 125 { " (slow)" } else { "" }
}

fn is_hunted(play: Play, who: Origin) -> Bool {
  play.quarry() == who
    and play.bases.is_running(who)
    and not play.bases.is_safe(who)
    and not play.is_over()
}

fn status(play: Play, who: Origin) -> Run {
  bases = play.bases
  (text, style): (Text, Style) = match bases.entries[who].status {
    :out => ("OUT", urgent)
    :home => match bases.ruling_on_run(who) {
      :counts => ("HOME", Style { color: :green, bold: true })
      :waiting => ("Home, waiting on a force", forced)
      :canceled | :too_late => ("Home, but no run", dim)
    }
    _ if bases.is_cut_short() => ("Left on base", dim)
    _ if play.tick == 0 and who == 0 => ("At bat", Style {})
    _ if bases.entries[who].must_tag_up => ("MUST RETURN to {base_name(who)}", urgent)
    _ if is_short_of_force(bases, who) => ("FORCED to {base_name(who + 1)}", forced)
    else => (intention(bases.runner(who)), Style {})
  }

  Run { text: "    {text}", style }
}

// Once a forced runner has been sent farther, it's more useful to see how far.
fn is_short_of_force(bases: Bases, who: Origin) -> Bool {
  bases.flight is :down and bases.is_forced(who) and (bases.runner(who).goal else 0) <= who + 1
}

fn intention(runner: Runner) -> Text {
  goal = runner.goal else return "Holding"
  if runner.spot == goal * leg {
    return if goal == 4 { "Waiting at the plate" } else { "On {base_name(goal)}" }
  }

  "{if runner.spot < goal * leg { "Going" } else { "Back" }} {to_base(goal)}"
}

// Such as "1 ·······►·········· 2".
fn track(runner: Runner) -> Text {
  behind = min(runner.last_base(), 3)
  cell = (runner.spot - behind * leg) * (track_cells - 1) / leg
  marker = if runner.velocity > 0 { "►" } else if runner.velocity < 0 { "◄" } else { "■" }
  ends = ["H", "1", "2", "3", "H"]
  "{ends[behind]} {"·".repeat(cell)}{marker}{"·".repeat(track_cells - 1 - cell)} {ends[behind + 1]}"
}

fn key_line(keys: Keys, style: Style) {
  ui.styled_text(
    [
      Run { text: "    {keys.send}", style },
      Run { text: " send  ", style: dim },
      Run { text: "{keys.hold}", style },
      Run { text: " hold  ", style: dim },
      Run { text: "{keys.turn_back}", style },
      Run { text: " back", style: dim },
    ],
    wraps: false,
  )
}
