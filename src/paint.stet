// How rock and events look. Each rock has a pattern as well as a color, for terminals with none.
import colors { ColorSupport }
import extra/tui { Frame, Run, Style }
import ./event { Event }
import ./face { Place }
import ./rock { Cell, Rock }
import ./slice { Slice, cliff_height, cliff_width }

pub const bold = Style { bold: true }
pub const muted = Style { dim: true }
pub const success = Style { color: :green, bold: true }

// The colors are from the terminal's 256. `ink` is for marks that have to stand out.
data Look { pattern: Char, color: u8, background: u8, ink: u8 }

table look(rock: Rock?) -> Look {
  none           => Look { pattern: ' ', color: 153, background: 153, ink: 16 }
  some(:granite) => Look { pattern: '+', color: 132, background: 175, ink: 16 }
  some(:mud)     => Look { pattern: '-', color: 137, background: 94, ink: 231 }
  some(:sand)    => Look { pattern: '.', color: 130, background: 222, ink: 16 }
  some(:lime)    => Look { pattern: '=', color: 144, background: 230, ink: 16 }
  some(:clay)    => Look { pattern: '~', color: 124, background: 173, ink: 16 }
  some(:coal)    => Look { pattern: '%', color: 241, background: 236, ink: 231 }
  some(:ash)     => Look { pattern: '"', color: 242, background: 248, ink: 16 }
  some(:gravel)  => Look { pattern: 'o', color: 22, background: 108, ink: 16 }
  some(:basalt)  => Look { pattern: '#', color: 97, background: 53, ink: 231 }
  some(:fossil)  => Look { pattern: '@', color: 226, background: 16, ink: 226 }
}

// With 16 colors or fewer, a pattern and its background can come out the same, so rock has none.
// A terminal with 8 colors is `:ansi16` too. On one with no color, extra/tui leaves the colors out.
fn rock_style(color: u8, background: u8, palette: ColorSupport) -> Style {
  if palette is :ansi16 { return Style {} }
  Style { color: :numbered(color), background: :numbered(background) }
}

// The trail doesn't go through `rock_style`. Black on yellow can be read with any number of colors,
// and the trail's note calls its numbers yellow.
const trail_style = Style { color: :numbered(16), background: :numbered(226), bold: true }

// A mark that's drawn over a cell, in place of its pattern.
fn marked(cell: Cell?, mark: Str, palette: ColorSupport) -> Run {
  Look { background, ink, .. } = look(cell?.rock)
  Run { text: mark, style: Style { ..rock_style(ink, background, palette), bold: true } }
}

fn plain(cell: Cell?, palette: ColorSupport) -> Run {
  if cell?.scar is some(lean) { return marked(cell, lean.mark, palette) }
  Look { pattern, color, background, .. } = look(cell?.rock)
  Run { text: "{pattern}", style: rock_style(color, background, palette) }
}

fn put_cell(edit frame: Frame, x: Int, y: Int, run: Run) {
  frame.put(x, cliff_height - 1 - y, run.text, run.style)
}

pub fn cliff(edit frame: Frame, ground: Slice, palette: ColorSupport) {
  for y in 0..cliff_height {
    for x in 0..cliff_width { put_cell(edit frame, x, y, plain(ground.at(x, y), palette)) }
  }
}

// Draws these places as usual, and fades the rest of the cliff.
pub fn spotlight(edit frame: Frame, ground: Slice, places: [Place], palette: ColorSupport) {
  for y in 0..cliff_height {
    for x in 0..cliff_width {
      put_cell(edit frame, x, y, Run { ..plain(ground.at(x, y), palette), style: muted })
    }
  }

  for place in places {
    put_cell(edit frame, place.x, place.y, plain(ground.at(place.x, place.y), palette))
  }
}

pub fn crosses(edit frame: Frame, ground: Slice, places: [Place], palette: ColorSupport) {
  for place in places {
    cell = ground.at(place.x, place.y)
    if cell?.rock != :fossil {
      put_cell(edit frame, place.x, place.y, marked(cell, "×", palette))
    }
  }
}

// Numbers each place that the fossil has left, in the order that it left them.
pub fn trail(edit frame: Frame, ground: Slice, stops: [Place]) {
  for at, stop in stops {
    Place { x, y } = stop
    if ground.at(x, y)?.rock != :fossil {
      put_cell(edit frame, x, y, Run { text: "{at + 1}", style: trail_style })
    }
  }
}

fn sample(rock: Rock, count: Size, palette: ColorSupport) -> Run {
  cell = plain(Cell { rock }, palette)
  Run { ..cell, text: cell.text.repeat(count) }
}

fn symbol(text: Str) -> Run { Run { text, style: Style { color: :cyan, bold: true } } }

// A picture of the event, three columns wide.
pub fn icon(event: Event, palette: ColorSupport) -> List<Run> {
  match event {
    :lay(rock, _) => [sample(rock, 3, palette)]
    :bury(rock, _, _) => [
      sample(rock, 1, palette),
      sample(:fossil, 1, palette),
      sample(rock, 1, palette),
    ]
    :intrude(..) => [sample(:basalt, 3, palette)]
    :tilt(rise) => [symbol(if rise > 0 { "▂▄▆" } else { "▆▄▂" })]
    :fold(_, rise) => [symbol(if rise > 0 { "▂▆▂" } else { "▆▂▆" })]
    :slip(fault) => {
      arrow = if fault.slip > 0 { "↑" } else { "↓" }
      scar = fault.lean.mark
      [symbol(if fault.lean is :right { "{arrow}{scar} " } else { " {scar}{arrow}" })]
    }
    :erode(surface) => [symbol(if surface.river_at is none { "▂▂▂" } else { "▄▁▄" })]
  }
}
