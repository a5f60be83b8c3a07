// What the instrument has made of one parking's changes.
import ./setup { Choice }

pub type Trail {
  pub readonly rejected: List<Choice> = [],
  pub readonly undo: List<Choice> = [],  // From last to first, these retrace the accepted changes.
}

pub fn Trail.new() -> Trail { Trail {} }

pub fn Trail.note_rejected(edit self, step: Choice) { @rejected.push(step) }

pub fn Trail.note_accepted(edit self, step: Choice, previous_value: Str) {
  if @undo.last() == step {
    _ = @undo.pop()
  } else {
    @undo.push(Choice { setting: step.setting, value: previous_value })
  }
}
