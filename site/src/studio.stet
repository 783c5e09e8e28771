// The page's state: the design that's being worked on, and what follows from it.
import extra/undo { History }
import widgets/toasts
import ./drawing/hidden_lines { visible_lines }
import ./drawing/layers { back_to_front, extent }
import ./rules/change { Change }
import ./rules/cluster { grow }
import ./rules/design { Design }
import ./rules/presets { Preset }

var settled = Preset.sekhari.design()
var history = History<Design>.new(max_steps: 200)

pub var pending: Change? = none

// The design as it's shown. A pending change that can't be made yet may come right as it goes on.
pub live design = match @pending {
  some(change) => change.applied_to(@settled) catch _ { @settled }
  none => @settled
}

pub live cluster = grow(@design.profile, @design.settings.growth())
pub live layers = back_to_front(@cluster)
pub live size = extent(@layers, @design.profile)
pub live pen_lines = visible_lines(@layers, @design.profile, @design.settings.is_carved)
pub live can_undo = @history.can_undo()
pub live can_redo = @history.can_redo()

pub fn preview(take change: Change) { @pending = change }

pub fn cancel() { @pending = none }

// Makes the pending change for good, or says why it can't be made.
pub fn commit() {
  change = @pending.take() else return
  changed = change.applied_to(@settled) catch flaw {
    toasts.show(flaw.advice, kind: :warning)
    return
  }

  if changed == @settled { return }
  @history.record(@settled)
  @settled = changed
}

pub fn make(take change: Change) {
  preview(change)
  commit()
}

// In the middle of a change, this takes back only that.
pub fn undo() {
  if @pending is none { @history.undo(edit @settled) }
  cancel()
}

pub fn redo() {
  cancel()
  @history.redo(edit @settled)
}
