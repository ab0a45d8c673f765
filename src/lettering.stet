// Text in the game's colors.
import extra/tui { Color, Run, Style }
import ./dots
import ./palette

pub fn plain(text: Str) -> Run { colored(text, palette.bright(0)) }

pub fn colored(text: Str, color: Color) -> Run { Run { text, style: on_black(color) } }

pub fn on_black(color: Color) -> Style { Style { color, background: dots.black } }
