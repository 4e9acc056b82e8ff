import ./gallery { Exhibit }
import ./shapes { Point }

// Each number gives a different draft.
fn numbered(number: Int) -> Draft {
  var draft = Draft.of(Exhibit.cat.picture())
  draft.clear()
  draft.apply(:pencil, [Point { x: number % 28, y: number / 28 }])
  draft
}

test "the last 200 steps are kept, and can be undone and redone from their JSON" {
  var steps = Steps(numbered(0))
  for number in 1..=205 { steps = steps.recorded(numbered(number)) }
  for number in reverse 5..205 {
    steps = steps.undone()
    expect steps.draft() == numbered(number)
  }

  steps = json.decode<Steps>(json.encode(steps))
  expect not steps.can_undo()
  for number in 6..=205 {
    steps = steps.redone()
    expect steps.draft() == numbered(number)
  }

  expect not steps.can_redo()
}

test "steps with a damaged code, or with too many, can't be read" {
  code = json.quote(encode_draft(numbered(0)))
  (back, forward, is_read) = each(
    (List.filled(199, code), code, true),
    (List.filled(200, code), code, false),
    (List.filled(1, code), `"675-108-10-00"`, false),
  )
  text = "\{\"back\": [{back.join(",")}], \"present\": {code}, \"forward\": [{forward}]}"
  expect (json.try_decode<Steps>(text) is not none) == is_read
}
