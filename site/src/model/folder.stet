// Whose text is whose in "Check my working". Each system has one, which starts as its own matrix.
import ../math/matrix { Matrix }
import ./transcript

// The open system's text is `text`, which the box edits, and the others' are in `filed`. What's
// typed may turn out to be another system's, so `as_left` has what the open one had before that.
pub type Folder { system: Matrix, pub text: Text, as_left: Text, filed: Map<Matrix, Text> }

pub fn Folder.new(system: Matrix) -> Folder {
  text = transcript.write(system)
  Folder { system, text, as_left: text, filed: Map() }
}

// Text that's left in the box belongs to the system that it was typed on.
pub fn Folder.leave(edit self) { @as_left = @text }

pub fn Folder.turn_to(edit self, system: Matrix) {
  if system == @system { return }
  @filed[@system] = @text
  @system = system
  @text = @filed.swap_remove(system) else transcript.write(system)
  @leave()
}

// Checked text belongs to the system that it starts with, and replaces what that one had. The
// system that it was typed on goes back to its earlier text, unless that's the text that is moving.
pub fn Folder.hand_over(edit self, start: Matrix) {
  earlier = if @as_left == @text { transcript.write(@system) } else { @as_left }
  checked = replace(edit @text, earlier)
  @turn_to(start)
  @text = checked
  @leave()
}
