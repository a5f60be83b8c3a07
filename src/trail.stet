// What the instrument has made of one parking's changes.
import ./setup { Choice }

pub type Trail {
  pub readonly rejected: List<Choice> = [],
  pub readonly undo: List<Choice> = [],  // From last to first, these retrace the accepted changes.
  pub readonly has_moved: Bool = false,  // It has accepted a change, even one that was undone.
}

pub fn Trail.new() -> Trail { Trail {} }

pub fn Trail.note_rejected(edit self, step: Choice) { @rejected.push(step) }

pub fn Trail.note_accepted(edit self, step: Choice, previous_value: Str) {
  @has_moved = true
  if @undo.last() == step {
    _ = @undo.pop()
  } else {
    @undo.push(Choice { setting: step.setting, value: previous_value })
  }
}
