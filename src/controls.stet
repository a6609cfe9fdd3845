// Each runner has a column of the keyboard, and a color.
import extra/tui { Style }
import ./bases { Order, Origin }

pub data Keys { send: Char, hold: Char, turn_back: Char }

pub table keys_for(who: Origin) -> Keys {
  0 => Keys { send: 'Q', hold: 'A', turn_back: 'Z' }
  1 => Keys { send: 'W', hold: 'S', turn_back: 'X' }
  2 => Keys { send: 'E', hold: 'D', turn_back: 'C' }
  3 => Keys { send: 'R', hold: 'F', turn_back: 'V' }
}

pub const keys_for_all = Keys { send: 'T', hold: 'G', turn_back: 'B' }

pub fn Keys.order(self, key: Char) -> Order? {
  typed = key.upper_ascii()
  if typed == @send { return :send }
  if typed == @hold { return :hold }
  if typed == @turn_back { :turn_back } else { none }
}

pub table color_of(who: Origin) -> tui.Color {
  0 => :numbered(226)
  1 => :numbered(51)
  2 => :numbered(213)
  3 => :numbered(208)
}

// A runner is drawn as the key that sends them.
pub fn badge_style(who: Origin) -> Style {
  Style { color: color_of(who), background: :numbered(16), bold: true, reverse: true }
}
