// Reads the whole canvas back, and compares it with the slow model's race.
import json
import test_tabs { BrowserTab, css, open_blank_tab, wait }
import ../duel/saved { SavedDuel }
import ../duel/seats { Seats }
import ../rules/drops { Drops }
import ../rules/duel { Duel, edit_count }
import ../rules/flood { slow_pour }
import ../rules/gallery { Exhibit }
import ../rules/grid { Paint, at }
import ../rules/picture { Picture }
import ../rules/rival { decide }
import ../rules/sketches { random_duel }
import ../testing/looking { figures, sheet, sight_of }
import ../testing/playing { click_at, point_at }
import ../testing/saves { store_last_played }

with test_tabs

fn played_out(picture: Picture) -> Duel {
  var duel = Duel(picture)
  while decide(duel, :doodler) is some(pixel) { expect duel.play(pixel) }
  duel
}

// Opens the duel for two people, as it stood after some of its edits.
fn open_after(duel: Duel, edits: Size) -> BrowserTab {
  var save = SavedDuel.of(duel, Seats { rival: none })
  save.edits.truncate(edits)
  tab = open_blank_tab()
  store_last_played(tab, json.encode(save))
  tab.visit("/")
  tab.set_frame_rate(20)
  tab
}

fn model_of(picture: Picture) -> Drops {
  slow_pour(picture.drawing, [picture.bucket(:red), picture.bucket(:blue)])
}

fn last_tick(drops: Drops) -> Int {
  drops.filter_map(drop => drop?.tick).max() else panic("there's no paint")
}

fn counts_by(drops: Drops, tick: Int) -> List<Text> {
  Paint.all.map(
    paint => "{drops.count(drop => drop is some(it) and it.paint == paint and it.tick <= tick)}"
  )
}

// The sheet's rows, with a space for each pixel that a bucket hides.
fn rows_of(picture: Picture, letter: fn(Pixel) -> Text) -> List<Text> {
  List.filled_by(
    side,
    y => List
      .filled_by(side, x => if picture.is_pad(at(x, y)) { " " } else { letter(at(x, y)) })
      .join(""),
  )
}

fn due_at(picture: Picture, drops: Drops, pixel: Pixel, tick: Int) -> Text {
  if picture.drawing[pixel] { return "#" }
  drop = drops[pixel] else return "."
  if drop.tick > tick { "." } else if drop.paint == :red { "R" } else { "B" }
}

fn due_by(picture: Picture, drops: Drops, tick: Int) -> List<Text> {
  rows_of(picture, pixel => due_at(picture, drops, pixel, tick))
}

// How far down a pixel to look. A drop swells from the middle, where an edit has its number.
const near_top = 0.17
const middle = 0.5
const near_bottom = 0.83

// Pale and strong paint read the same here.
fn seen_sheet(tab: BrowserTab, picture: Picture, depth: fn(Pixel) -> F64) -> List<Text> {
  zoom = tab.bounding_box(sheet()).width / F64(side)
  rows_of(picture, pixel => {
    (x, y) = (F64(column(pixel)) + 0.5, F64(row(pixel)) + depth(pixel))
    sight_of(tab.color_at(sheet(), x * zoom, y * zoom)).upper_ascii()
  })
}

fn seen_race(tab: BrowserTab, duel: Duel) -> List<Text> {
  seen_sheet(tab, duel.picture, pixel => if duel.edits.has(pixel) { near_top } else { middle })
}

fn expect_fill_as_previewed(duel: Duel) {
  drops = model_of(duel.picture)
  (due, score) = (due_by(duel.picture, drops, last_tick(drops)), counts_by(drops, last_tick(drops)))
  last = duel.edits[edit_count - 1]
  tab = open_after(duel, edit_count - 1)
  tab.click("Show leaks")
  point_at(tab, column(last) + 1, row(last) + 1)

  // The cursor covers the top of the pixel below it.
  expect seen_sheet(tab, duel.picture, pixel => if pixel == last + side {
    near_bottom
  } else {
    near_top
  }) == due

  expect tab.texts(css(".figures strong")) == score
  click_at(tab, column(last) + 1, row(last) + 1)
  tab.click("Skip to the end")
  expect seen_race(tab, duel) == due
  expect figures(tab) == score
}

test "the whole final fill matches its preview, on each picture in the gallery" {
  set_time_limit(5m)
  expect_fill_as_previewed(played_out(each(Exhibit.all).picture()))
}

test "the whole final fill matches its preview, on outlines, on specks and on open paper" {
  set_time_limit(5m)
  expect_fill_as_previewed(random_duel(each(0..3), edit_count))
}

test "a race that's wound to a tick shows just the paint that has arrived" {
  set_time_limit(5m)
  duel = played_out(Exhibit.cottage.picture())
  drops = model_of(duel.picture)
  tab = open_after(duel, edit_count)
  tab.click("Skip to the end")
  for tick in 0..=last_tick(drops) {
    tab.type("Tick", "{tick}")
    expect figures(tab) == counts_by(drops, tick)
  }

  // This goes backward, so that any paint left behind would show. Blue leaves its pad two ticks
  // after it pours.
  for tick in [last_tick(drops) - 1, duel.picture.delay + 2, duel.picture.delay + 1, 2] {
    tab.type("Tick", "{tick}")
    expect seen_race(tab, duel) == due_by(duel.picture, drops, tick)
  }
}

test "a running race shows just the paint that its tick and its figures count" {
  set_time_limit(5m)
  duel = played_out(Exhibit.cat.picture())
  drops = model_of(duel.picture)
  tab = open_after(duel, edit_count)
  for button in ["Skip to the end", "Pour again"] { tab.click(button) }
  for pause in [1100ms, 900ms, 700ms] {
    wait(pause)
    tick = tab.value("Tick").to_int() else panic("the tick isn't a number")
    expect 0 < tick < last_tick(drops) and figures(tab) == counts_by(drops, tick)
    expect seen_race(tab, duel) == due_by(duel.picture, drops, tick)
  }
}
