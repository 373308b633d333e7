// What a visitor sees in xterm's default colors, and whether it can be read.
import colors { ColorSupport }
import extra/tui { Color, Frame }
import ./screen_reader { Screen }

// Returns what a terminal shows for a frame, once each color is rounded to one that it has.
pub fn shown(frame: Frame, support: ColorSupport) -> Screen {
  var display = tui.Display.new(tui.Modes { palette: support })
  var pane = tui.Pane.new(frame.columns, frame.rows, 0)
  _ = pane.push(display.draw(frame))
  Screen(pane.frame(0))
}

const first_sixteen = [
  0x000000, 0xcd0000, 0x00cd00, 0xcdcd00, 0x0000ee, 0xcd00cd, 0x00cdcd, 0xe5e5e5,
  0x7f7f7f, 0xff0000, 0x00ff00, 0xffff00, 0x5c5cff, 0xff00ff, 0x00ffff, 0xffffff,
]

pub table number_of(color: Color) -> Int {
  :black            => 0
  :red              => 1
  :green            => 2
  :yellow           => 3
  :blue             => 4
  :magenta          => 5
  :cyan             => 6
  :white            => 7
  :numbered(number) => number
  else              => panic("{color} isn't an indexed color")
}

const cube_levels = [0, 95, 135, 175, 215, 255]

// Returns the red, green and blue of a color, from 0 to 255. The colors from 16 to 231 are a cube,
// with six levels of each, and those above it are grays.
pub fn channels(color: Color) -> [Int; 3] {
  number = number_of(color)
  if number < 16 {
    rgb = first_sixteen[number]
    [rgb >> 16, (rgb >> 8) & 255, rgb & 255]
  } else if number < 232 {
    at = number - 16
    [cube_levels[at / 36], cube_levels[at / 6 % 6], cube_levels[at % 6]]
  } else {
    [8 + 10 * (number - 232); 3]
  }
}

pub fn is_red(color: Color) -> Bool { channels(color) is [1..=255, 0, 0] }

// These two are the formulas of WCAG.
fn luminance(color: Color) -> F64 {
  light = channels(color).map(channel => colors.srgb_to_linear(F64(channel) / 255.0))
  0.2126 * light[0] + 0.7152 * light[1] + 0.0722 * light[2]
}

fn contrast(one: Color, other: Color) -> F64 {
  (a, b) = (luminance(one) + 0.05, luminance(other) + 0.05)
  max(a, b) / min(a, b)
}

expect contrast(:black, :numbered(15)).to_fixed(1) == "21.0"
expect contrast(:numbered(11), :yellow).to_fixed(1) == "1.6"

// Returns each character, apart from the water, whose contrast is under 3 to 1.
pub fn hard_to_read(screen: Screen) -> List<Char> {
  drawn = screen.cells().filter(cell => cell.glyph is not ' ' | '~')
  faint = drawn.filter(cell => contrast(cell.style.color, cell.style.background) < 3.0)
  faint.map(cell => cell.glyph)
}
