// The colors that the pictures and the lists share.
import extra/tui { Color, Style }
import ./music { Instrument }

pub const plain = Style {}
pub const bold = Style { bold: true }
pub const faint = Style { dim: true }
pub const warning = Style { color: :red, bold: true }
pub const gold = Color.numbered(220)
pub const highlight = Style { color: gold, bold: true }

pub table instrument_color(instrument: Instrument) -> Color {
  :whistle => :numbered(45)
  :guitar  => :numbered(208)
  :cello   => :numbered(177)
  :drum    => :numbered(77)
}

pub fn instrument_style(instrument: Instrument) -> Style {
  Style { color: instrument_color(instrument) }
}
