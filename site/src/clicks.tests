import test_tabs { BrowserTab, css, open_blank_tab, role, wait }
import ./testing/saves { home_save, store_own }

with test_tabs

// Opens a finished duel in a window of this size, and presses these buttons.
fn open_after(buttons: [Str], size: (Int, Int)) -> BrowserTab {
  tab = open_blank_tab()
  tab.resize(size.0, size.1)
  tab.set_frame_rate(4)
  store_own(tab, home_save(:cottage, 10))
  tab.visit("/")
  for button in buttons { tab.click(button) }
  tab
}

// All that the page shows once the pointer has left the sheet, and the drawing that it has saved.
fn outcome(tab: BrowserTab) -> (Text, Text?) {
  if not tab.is_visible(role(:dialog)) { tab.hover(css("h1")) }
  seen = (tab.screen(), tab.stored(:local, "drawing"))
  tab.close()
  seen
}

test "a double click does just what a click does, on a button that gives way to other controls" {
  set_time_limit(5m)
  path: List<Str> = each(
    ["Skip to the end"],
    ["Skip to the end", "Rematch"],
    ["Skip to the end", "New duel", "Cancel"],
    ["Skip to the end", "How to play", "Got it"],
    ["Draw", "Clear", "Duel on this drawing"],
    ["Draw", "Clear", "New duel", "Cancel"],
  )
  size = each((1280, 800), (1920, 1080), (900, 700), (390, 800))
  button = path[path.size - 1]
  due = outcome(open_after(path, size))
  for share in [0.15, 0.5, 0.85] {
    tab = open_after(path[..path.size - 1], size)
    box = tab.bounding_box(button)
    tab.point_at(button, box.width * share, box.height * share)
    tab.double_click(button)
    expect outcome(tab) == due
  }
}

test "the Tick slider can be wound by a press that's meant for it" {
  tab = open_after(["Skip to the end"], (1280, 800))
  wait(1s)
  match each("click", "double click", "tap") {
    "click" => tab.click("Tick")
    "double click" => tab.double_click("Tick")
    else => {
      tab.click(css("h1"))
      tab.tap("Tick")
    }
  }

  expect tab.is_visible("Tick 20")
}

// The test browser always leaves a pause between two taps, so no page test can make a double one.
test "a second tap is one that comes soon after the first, and close to it" {
  tap = Contact { x: 100.0, y: 200.0, time: 5000.0 }
  expect is_double_tap(tap, Contact { x: 90.0, y: 210.0, time: 5250.0 })
  expect not is_double_tap(tap, Contact { ..tap, time: 5500.0 })
  expect not is_double_tap(tap, Contact { ..tap, x: 60.0 })
  expect not is_double_tap(tap, Contact { ..tap, y: 160.0 })
}
