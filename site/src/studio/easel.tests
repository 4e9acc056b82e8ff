// Draws by keys and mouse in any order, and compares the sheet with a plain model of a pencil.
import random
import test_tabs { BrowserTab, css, open_tab }
import ../testing/looking { seen_at, sheet }
import ../testing/playing { click_at, point_at }

with test_tabs

// The inputs stay on this stretch of the row where the cursor starts.
const center = 15
const first = center - 6
const last = center + 6

type Input = enter | left | right | escape | redo | click | hover | leave | look_away | reload

// Ink only goes when Escape calls off the stroke that's under way.
data Pencil { x: Int = center, dry: List<Int> = [], wet: List<Int> = [] }

fn Pencil.lift(edit self) {
  @dry.extend(@wet)
  @wet.clear()
}

fn Pencil.slide(edit self, tab: BrowserTab, key: Str, dx: Int) {
  if not first <= @x + dx <= last { return }
  tab.press_in(sheet(), key)
  @x += dx
  if not @wet.is_empty() { @wet.push(@x) }
}

// Gives the input to the page and to the model. The mouse's inputs are at column `x`.
fn Pencil.follow(edit self, tab: BrowserTab, input: Input, x: Int) {
  match input {
    :enter => {
      tab.press_in(sheet(), "enter")
      if @wet.is_empty() { @wet.push(@x) } else { @lift() }
    }
    :left => @slide(tab, "left", -1)
    :right => @slide(tab, "right", 1)
    :escape => {
      tab.press_in(sheet(), "escape")
      @wet.clear()
    }
    :redo => {
      tab.press_in(sheet(), "ctrl+shift+z")
      @lift()
    }
    :click => {
      click_at(tab, x, center)
      @lift()
      @dry.push(x)
      @x = x
    }
    :hover => {
      point_at(tab, x, center + 1)
      point_at(tab, x, center)
      if @wet.is_empty() { @x = x }
    }
    :leave => {
      point_at(tab, x, center + 1)
      tab.hover(css("h1"))
      if @wet.is_empty() { @x = center }
    }
    :look_away => {
      tab.focus("Pencil")
      @lift()
    }
    :reload => {
      tab.reload()
      tab.click("Draw")
      @lift()
      @x = center
    }
  }
}

test "the sheet has just the ink that was drawn and not called off, whatever comes between" {
  set_time_limit(5m)
  var rng = random.new(each(0..6)), pencil = Pencil {}
  tab = open_tab("/")
  for button in ["Draw", "Clear"] { tab.click(button) }
  columns = List.filled_by(last - first + 1, i => first + i)
  for _ in 0..20 {
    // Most mistakes need a stroke to be under way.
    input = if pencil.wet.is_empty() and rng.chance(0.5) {
      Input.enter
    } else {
      Input.all[rng.below(Input.all.size)]
    }

    pencil.follow(tab, input, rng.between(first, last))
    expect columns.filter(x => seen_at(tab, x, center) == "#")
      == columns.filter(x => pencil.dry.has(x) or pencil.wet.has(x))
  }
}
