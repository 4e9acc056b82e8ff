// A drawing's steps of Undo and Redo, in a form that the browser can keep.
import json { Json }
import ./code { decode_draft, encode_draft }
import ./draft { Draft }

pub const max_steps = 200

// The steps are saved at each move of a stroke, so their drafts are held ready as codes.
type Code = Text where decode_draft(it) is not none

// Undo brings back the last of `back`, and Redo the last of `forward`.
pub type Steps { back: List<Code>, present: Code, forward: List<Code> }
  claim @back.size + @forward.size <= max_steps

pub Steps is Json

pub fn Steps.new(draft: Draft) -> Steps {
  claim result.draft() == draft and not result.can_undo() and not result.can_redo()

  Steps { back: [], present: encode_draft(draft), forward: [] }
}

pub fn Steps.draft(self) -> Draft {
  claim never panics

  decode_draft(@present) else panic("a Code is always a draft's")
}

pub fn Steps.can_undo(self) -> Bool { not @back.is_empty() }
pub fn Steps.can_redo(self) -> Bool { not @forward.is_empty() }

// The change to this draft is one step, or none if nothing has changed.
pub fn Steps.recorded(self, draft: Draft) -> Steps {
  claim result.draft() == draft
  claim if draft == @draft() { result == self } else { not result.can_redo() }

  // Only the oldest step is ever forgotten, and only at the limit.
  claim if draft != @draft() {
    result.back.size == min(@back.size + 1, max_steps)
      and result.back == (@back + [@present])[@back.size + 1 - result.back.size..]
  }

  if draft == @draft() { return self }
  var back = @back + [@present]
  if back.size > max_steps { _ = back.remove(0) }
  Steps { back, present: encode_draft(draft), forward: [] }
}

pub fn Steps.undone(self) -> Steps {
  present = @back.last() else return self
  Steps { back: @back[..@back.size - 1], present, forward: @forward + [@present] }
}

pub fn Steps.redone(self) -> Steps {
  present = @forward.last() else return self
  Steps { back: @back + [@present], present, forward: @forward[..@forward.size - 1] }
}

// No change loses a drawing, since Undo gives it back.
pub proof fn undo_takes_back(steps: Steps, draft: Draft) {
  claim if draft != steps.draft() { steps.recorded(draft).undone().draft() == steps.draft() }
}

pub proof fn undo_and_redo_cancel(steps: Steps) {
  claim if steps.can_undo() { steps.undone().redone() == steps } else { steps.undone() == steps }
  claim if steps.can_redo() { steps.redone().undone() == steps } else { steps.redone() == steps }
}

// A tab takes up its own steps, or else the last that any tab saved. Steps that led to some other
// drawing are dropped, or Undo would wipe out what has been drawn since.
pub fn steps_to_open(drawing: Draft, own: Steps?, latest: Steps?) -> Steps {
  claim result.draft() == drawing
  claim result == own or result == latest or not (result.can_undo() or result.can_redo())
  claim if own?.draft() != drawing and latest?.draft() == drawing { result == latest }

  if own is some(steps) and steps.draft() == drawing { return steps }
  if latest is some(steps) and steps.draft() == drawing { return steps }
  Steps(drawing)
}

// A tab's steps come back whole from their JSON, whatever steps another tab has saved.
pub proof fn outlast_a_reload(steps: Steps, latest: Steps?) {
  claim steps_to_open(steps.draft(), json.try_decode<Steps>(json.encode(steps)), latest) == steps
}
