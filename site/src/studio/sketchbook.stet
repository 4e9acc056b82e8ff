// The picture that's being drawn by hand, with its undo history and the stroke that's under way.
import storage
import ../comeback
import ../rules/code { decode_draft, encode_draft }
import ../rules/draft { Draft, Tool }
import ../rules/grid { Paint, at, blank, find }
import ../rules/picture { Picture }
import ../rules/shapes { Point }
import ../rules/steps { Steps, steps_to_open }

// A stroke that starts on a bucket carries it, whatever the tool.
data Stroke { tool: Tool, bucket: Paint?, path: List<Point> = [] }

live saved = storage.slot("drawing", "", on.outside_change: follow_other_tab())

// Each tab keeps its own steps, and the browser keeps those of the tab that drew last. They're
// apart from the drawing, so that it's kept even if they can't be.
live own_steps =
  storage.slot("own_steps", Steps(first_draft()), area: :session, shows_notice: false)

live latest_steps = storage.slot("steps", Steps(first_draft()), shows_notice: false)

// Each tab has its own steps, so Back and Forward open them again. Waking does nothing, since
// following another tab costs this one its steps, and so waits until `saved` hears of a change.
live comebacks = comeback.watch(on.restore: reopen())

// These don't yet include a stroke, or a drag of the delay, that's under way.
var steps = saved_steps()

pub var draft = @steps.draft()
pub var tool = Tool.pencil
var stroke: Stroke? = none

pub live picture = @draft.picture()
pub live is_drawing = @stroke is not none
pub live can_undo = @steps.can_undo()
pub live can_redo = @steps.can_redo()

fn saved_draft() -> Draft { decode_draft(@saved.value) else first_draft() }

// The steps that a page opens with, which lead to the saved drawing.
fn saved_steps() -> Steps {
  steps_to_open(saved_draft(), @own_steps.found, @latest_steps.found)
}

// Shows the drawing that these steps lead to.
fn take_up(steps: Steps) {
  @stroke = none
  @steps = steps
  @draft = steps.draft()
}

// The steps go too, or Undo would erase the other tab's work.
fn follow_other_tab() {
  // A change that comes while the page is away may be this tab's own, so it's left to `reopen`.
  if @comebacks.is_away { return }
  take_up(Steps(saved_draft()))
  @own_steps.set(@steps)
}

fn reopen() {
  @saved.read_again()
  @own_steps.read_again()
  @latest_steps.read_again()
  take_up(saved_steps())
}

fn save() {
  is_changed = @draft != saved_draft()
  save_drawing()

  // A tab that has changed nothing mustn't replace the steps of the one that drew last.
  if not is_changed { return }
  save_steps()
  if @saved.has_failed { save_drawing_in_place_of_steps() }
}

fn save_drawing() { @saved.set(encode_draft(@draft)) }

fn save_steps() {
  kept = @steps.recorded(@draft)
  @own_steps.set(kept)
  @latest_steps.set(kept)
}

// The browser's steps give up their room if the drawing needs it.
fn save_drawing_in_place_of_steps() {
  @latest_steps.set(Steps(@draft))
  save_drawing()
}

fn first_draft() -> Draft {
  var first =
    Draft.of(Picture.of(blank, at(3, 24), at(24, 3), 10) else panic("the buckets are too close"))
  first.apply(:oval, [Point { x: 3, y: 3 }, Point { x: 17, y: 17 }])
  first.apply(:box, [Point { x: 11, y: 11 }, Point { x: 24, y: 24 }])
  first
}

pub fn pick(choice: Tool) { @tool = choice }

pub fn begin_stroke(point: Point) {
  end_step()
  pixel = find(point.x, point.y) else return
  @stroke = Stroke { tool: @tool, bucket: @draft.bucket_at(pixel) }
  extend_stroke(point)
}

pub fn extend_stroke(point: Point) {
  var going = @stroke else return
  if going.path.last() == point { return }
  going.path.push(point)
  if going.bucket is some(paint) {
    if going.path.size > 1 { @draft.move_bucket(paint, point) }
  } else {
    @draft = @steps.draft()
    @draft.apply(going.tool, going.path)
  }

  @stroke = going
  save()
}

pub fn end_stroke() {
  if @is_drawing { end_step() }
}

pub fn cancel_stroke() {
  if @stroke.take() is not none { go_to(@steps) }
}

// However many times this is called, it makes one step at `end_step`.
pub fn slide_delay(ticks: Int) {
  end_stroke()
  @draft.set_delay(ticks)
  save()
}

pub fn end_step() {
  @stroke = none
  @steps = @steps.recorded(@draft)
}

fn go_to(steps: Steps) {
  take_up(steps)
  save()
}

// Any other change first ends a step that's under way, so that it isn't lost.
fn change(make_change: fn(edit Draft)) {
  end_step()
  make_change(edit @draft)
  go_to(@steps.recorded(@draft))
}

pub fn clear() { change((edit it) => it.clear()) }
pub fn even_out() { change((edit it) => it.even_out()) }
pub fn start_from(other: Picture) { change((edit it) => it = Draft.of(other)) }

pub fn step_back() {
  if @is_drawing { return cancel_stroke() }
  end_step()
  go_to(@steps.undone())
}

pub fn step_forward() {
  end_step()
  go_to(@steps.redone())
}
