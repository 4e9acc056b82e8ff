// Undo and Redo, over reloads and between tabs.
import json
import random
import test_tabs { BrowserTab, css, open_blank_tab, open_tab }
import ../rules/drops { max_delay }
import ../rules/sketches { close_race }
import ../testing/looking { balance, sheet }
import ../testing/playing { click_at, draw_wall }

with test_tabs

const wall = "Red 476, Blue 280"
const cleared = "Red 490, Blue 294"

fn open_wall() -> BrowserTab {
  tab = open_tab("/")
  draw_wall(tab)
  tab
}

fn open_studio() -> BrowserTab {
  tab = open_tab("/")
  tab.click("Draw")
  tab
}

fn reload(tab: BrowserTab) {
  tab.reload()
  tab.click("Draw")
}

test "Clear can be undone after a reload, and redone after another" {
  tab = open_wall()
  tab.click("Clear")
  expect balance(tab) == cleared
  reload(tab)
  tab.click("Undo")
  expect balance(tab) == wall
  reload(tab)
  tab.click("Redo")
  expect balance(tab) == cleared
}

test "a tab that's opened later can undo taking up the duel's picture" {
  earlier = open_wall()
  earlier.click("Start from the duel's picture")
  expect balance(earlier) == "Red 180, Blue 262"
  earlier.close()
  tab = open_studio()
  tab.click("Undo")
  expect balance(tab) == wall and tab.is_visible("Blue pours 10 ticks late")
}

// The blank sheet, as it was saved before there were steps to go with it.
fn open_old_save() -> BrowserTab {
  tab = open_blank_tab()
  tab.store(:local, "drawing", "\"675-108-10-{"00".repeat(98)}\"")
  tab.visit("/")
  tab.click("Draw")
  tab
}

// What the Draw screen shows of its drawing.
fn sight(tab: BrowserTab) -> Text { tab.texts(css(".balance h2, .balance label")).join(" / ") }

// The sights that a tab's Undo and Redo should bring back, with the next one last.
data Trail { back: List<Text> = [], forward: List<Text> = [] }

type Deed = dot | clear | arrow | undo | redo | reload | reopen

// Does the deed, and follows it in the trail. A dot goes in that column.
fn Trail.follow(edit self, tab: BrowserTab, deed: Deed, column: Int) {
  before = sight(tab)
  match deed {
    :dot => click_at(tab, column, 15)
    :clear => tab.click("Clear")
    :arrow => tab.press_in("Blue's delay", "right")
    :undo => {
      tab.press_in("Pencil", "ctrl+z")
      if not @back.is_empty() { @forward.push(before) }
      expect sight(tab) == (@back.pop() else before)
    }
    :redo => {
      tab.press_in("Pencil", "ctrl+shift+z")
      if not @forward.is_empty() { @back.push(before) }
      expect sight(tab) == (@forward.pop() else before)
    }
    :reload | :reopen => {
      reload(tab)
      expect sight(tab) == before
    }
  }

  if deed is :dot | :clear | :arrow and sight(tab) != before {
    @back.push(before)
    @forward.clear()
  }
}

test "Undo and Redo give back a tab's own steps, whatever reloads and other tabs come between" {
  set_time_limit(5m)
  var rng = random.new(each(0..5)), tabs = [open_old_save(), open_studio()], using = 0

  // Each tab's trail, and that of the tab which last changed the drawing.
  var trails = [Trail {}, Trail {}], latest = Trail {}
  for column in 1..=24 {
    if rng.chance(0.2) { using = 1 - using }
    (deed, before) = (Deed.all[rng.below(Deed.all.size)], sight(tabs[using]))
    if deed == :reopen {
      tabs[using].close()
      tabs[using] = open_studio()
      trails[using] = latest
    }

    trails[using].follow(tabs[using], deed, column)
    if sight(tabs[using]) != before {
      latest = trails[using]
      trails[1 - using] = Trail {}
    }

    for i, tab in tabs {
      expect tab.is_disabled("Undo") == trails[i].back.is_empty()
      expect tab.is_disabled("Redo") == trails[i].forward.is_empty()
    }
  }
}

test "a drawing that was saved without steps opens with none" {
  tab = open_old_save()
  expect balance(tab) == cleared and tab.is_disabled("Undo") and tab.is_disabled("Redo")
}

test "the drawing opens without its steps if they're damaged, and new ones are then kept" {
  set_time_limit(120s)
  earlier = open_wall()
  kept = earlier.stored(:local, "steps") else panic("no steps were saved")
  damaged = each("", "[1]", kept.first_bytes(300), kept.replace(`"back":["6`, `"back":["x`))
  earlier.store(:local, "steps", damaged)
  earlier.close()
  tab = open_studio()
  expect balance(tab) == wall and tab.is_disabled("Undo") and tab.is_disabled("Redo")
  tab.click("Clear")
  reload(tab)
  tab.click("Undo")
  expect balance(tab) == wall
}

test "steps that led to an older drawing are dropped" {
  tab = open_wall()
  tab.store(:local, "drawing", json.quote(close_race), is_heard: false)
  reload(tab)
  expect balance(tab) == "Red 253, Blue 222" and tab.is_disabled("Undo")
}

test "a tab with nothing to undo leaves the other tab's steps for new tabs" {
  idle = open_studio()
  _ = open_wall()
  for key in ["ctrl+z", "ctrl+shift+z"] { idle.press(key) }
  click_at(idle, 6, 11)
  tab = open_studio()
  tab.click("Undo")
  expect balance(tab) == cleared
}

test "a stroke that a reload cuts short is a step" {
  tab = open_wall()
  for key in ["enter", "right", "right"] { tab.press_in(sheet(), key) }
  expect balance(tab) == "Red 473, Blue 280"
  reload(tab)
  tab.click("Undo")
  expect balance(tab) == wall
}

// Leaves too little of Chromium's 5 MB for one more code.
fn fill_storage(tab: BrowserTab) {
  used = tab.stored_keys(:local).sum(key => key.size + (tab.stored(:local, key) else "").size)
  tab.store(:local, "filler", "x".repeat(5 * 1024 * 1024 - used - 200))
}

test "the drawing is kept when there's no room for its steps" {
  set_time_limit(120s)
  earlier = open_wall()

  // If it isn't stored yet, the drawing needs some of the room that the steps have.
  if each(false, true) { earlier.store(:local, "drawing", none, is_heard: false) }
  fill_storage(earlier)
  click_at(earlier, 15, 15)
  expect not earlier.has_text(css("body"), "couldn't be saved")
  earlier.close()
  tab = open_studio()
  expect balance(tab) == "Red 475, Blue 280" and tab.is_disabled("Undo")
}

fn delay(tab: BrowserTab) -> Int {
  tab.value("Blue's delay").to_int() else panic("not a number")
}

// Where the middle of the slider's thumb is at this delay.
fn notch(tab: BrowserTab, ticks: Int) -> (F64, F64) {
  (box, thumb) = (tab.bounding_box("Blue's delay"), 16.0)
  (thumb / 2.0 + (box.width - thumb) * F64(ticks - 1) / F64(max_delay - 1), box.height / 2.0)
}

// Presses the slider at the first delay, and takes it through the others without letting go.
fn slide(tab: BrowserTab, delays: [Int]) {
  for i, ticks in delays {
    (x, y) = notch(tab, ticks)
    tab.point_at("Blue's delay", x, y)
    if i == 0 { tab.pointer_down() }
    expect tab.is_visible("Blue pours {ticks.with_noun("tick", "ticks")} late")
  }
}

test "one drag of the delay is one step" {
  tab = open_wall()
  slide(tab, List.filled_by(11, i => 10 + i))
  tab.pointer_up()
  tab.click("Undo")
  expect delay(tab) == 10 and balance(tab) == wall
  tab.click("Undo")
  expect balance(tab) == cleared
}

test "a drag that ends where it began is no step, and leaves Redo as it was" {
  tab = open_wall()
  tab.click("Undo")
  slide(tab, [10, 15, 10])
  tab.pointer_up()
  if each(false, true) { reload(tab) }
  tab.click("Redo")
  expect balance(tab) == wall
}

test "a drag that Ctrl+Z or a reload cuts short is one step too" {
  tab = open_wall()
  slide(tab, [10, 12, 15])
  if each(false, true) {
    tab.reload()
    tab.pointer_up()
    tab.click("Draw")
    expect delay(tab) == 15
  }

  tab.press("ctrl+z")
  expect delay(tab) == 10 and balance(tab) == wall
  tab.press("ctrl+shift+z")
  expect delay(tab) == 15
}

type Gesture = mouse | mouse_and_back | finger | finger_and_back | interrupted | arrows

// Moves the delay, and returns the ones that Undo should come back to, oldest first.
fn make(tab: BrowserTab, gesture: Gesture, via: Int, other: Int) -> List<Int> {
  from = delay(tab)
  to = if gesture is :mouse_and_back | :finger_and_back { from } else { other }
  match gesture {
    :mouse | :mouse_and_back => {
      slide(tab, [via, max_delay - via + 1, to])
      tab.pointer_up()
    }
    :finger | :finger_and_back | :interrupted => {
      (x, y) = notch(tab, from)
      tab.finger_down("Blue's delay", x, y)
      for ticks in [if from > 10 { 1 } else { max_delay }, via, to] {
        tab.finger_move("Blue's delay", notch(tab, ticks).0, y)
      }

      if gesture == :interrupted { tab.cancel_touch() } else { tab.finger_up() }
    }
    :arrows => {
      (key, next) = if from > 10 { ("left", from - 1) } else { ("right", from + 1) }
      for _ in 0..2 { tab.press_in("Blue's delay", key) }
      return [from, next]
    }
  }

  expect delay(tab) == to
  if to == from { [] } else { [from] }
}

test "an arrow key that takes back an interrupted drag is a step of its own" {
  tab = open_old_save()
  _ = make(tab, :interrupted, 5, 11)
  for _ in 0..2 { tab.press_in("Blue's delay", "left") }
  for ticks in [10, 11, 10] {
    tab.click("Undo")
    expect delay(tab) == ticks
  }
}

test "each gesture on the slider makes just the steps that it means, in any order" {
  set_time_limit(5m)
  var rng = random.new(each(0..3)), due = List<Int>()
  var gestures: List<Gesture> = Gesture.all[..] + Gesture.all
  rng.shuffle(edit gestures)
  tab = open_old_save()
  for gesture in gestures {
    due.extend(make(tab, gesture, rng.between(1, max_delay), rng.between(1, max_delay)))
    expect tab.is_disabled("Undo") == due.is_empty()
  }

  if rng.chance(0.5) { reload(tab) }
  for ticks in reverse due {
    tab.click("Undo")
    expect delay(tab) == ticks
  }

  expect tab.is_disabled("Undo")
}
