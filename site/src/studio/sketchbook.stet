// The picture that's being drawn by hand, with its undo history and the stroke that's under way.
import storage
import extra/undo { History }
import ../rules/code { decode_draft, encode_draft }
import ../rules/draft { Draft, Tool }
import ../rules/grid { Paint, at, blank, find }
import ../rules/picture { Picture }
import ../rules/shapes { Point }

// A stroke that starts on a bucket carries it, whatever the tool.
data Stroke { before: Draft, tool: Tool, bucket: Paint?, path: List<Point> = [] }

live saved = storage.slot("drawing", "", on.outside_change: follow_other_tab())

pub var draft = saved_draft()
pub var tool = Tool.pencil
var stroke: Stroke? = none
var history = History<Draft>.new(max_steps: 200)

pub live picture = @draft.picture()
pub live is_drawing = @stroke is not none
pub live can_undo = @history.can_undo()
pub live can_redo = @history.can_redo()

fn saved_draft() -> Draft { decode_draft(@saved.value) else first_draft() }

// The history goes too, or Undo would erase the other tab's work.
fn follow_other_tab() {
  @stroke = none
  @history.clear()
  @draft = saved_draft()
}

fn save() { @saved.set(encode_draft(@draft)) }

fn first_draft() -> Draft {
  var first =
    Draft.of(Picture.of(blank, at(3, 24), at(24, 3), 10) else panic("the buckets are too close"))
  first.apply(:oval, [Point { x: 3, y: 3 }, Point { x: 17, y: 17 }])
  first.apply(:box, [Point { x: 11, y: 11 }, Point { x: 24, y: 24 }])
  first
}

pub fn pick(choice: Tool) { @tool = choice }

pub fn begin_stroke(point: Point) {
  end_stroke()
  pixel = find(point.x, point.y) else return
  @stroke = Stroke { before: @draft, tool: @tool, bucket: @draft.bucket_at(pixel) }
  extend_stroke(point)
}

pub fn extend_stroke(point: Point) {
  var going = @stroke else return
  if going.path.last() == point { return }
  going.path.push(point)
  if going.bucket is some(paint) {
    if going.path.size > 1 { @draft.move_bucket(paint, point) }
  } else {
    @draft = going.before
    @draft.apply(going.tool, going.path)
  }

  @stroke = going
  save()
}

pub fn end_stroke() {
  ended = @stroke.take() else return
  if ended.before != @draft { @history.record(ended.before) }
}

pub fn cancel_stroke() {
  canceled = @stroke.take() else return
  @draft = canceled.before
  save()
}

// Any other change first ends a stroke that's under way, so that it isn't lost.
fn change(make_change: fn(edit Draft)) {
  end_stroke()
  @history.change(edit @draft, (edit it) => make_change(edit it))
  save()
}

pub fn clear() { change((edit it) => it.clear()) }
pub fn set_delay(ticks: Int) { change((edit it) => it.set_delay(ticks)) }
pub fn even_out() { change((edit it) => it.even_out()) }
pub fn start_from(other: Picture) { change((edit it) => it = Draft.of(other)) }

pub fn step_back() {
  if @is_drawing { cancel_stroke() } else { @history.undo(edit @draft) }
  save()
}

pub fn step_forward() {
  end_stroke()
  @history.redo(edit @draft)
  save()
}
