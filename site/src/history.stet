// The steps that Undo and Redo can take in this tab.
import extra/undo
import ./rules/book { Step }

// The step that Undo would take back, and those before and after it.
var last_step: Step? = none
var other_steps = undo.History<Step?>.new(max_steps: 200)

// The field that made the last step, if more typing there should join it.
var last_field: Text? = none

// The book's count of changes, as this tab's latest change left it.
var own_count = 0

pub live can_undo = @other_steps.can_undo()
pub live can_redo = @other_steps.can_redo()

// A run of changes from the same `field` is one step.
pub fn record(step: Step, field: Str?) {
  is_same_run = field is not none and field == @last_field
  match (@last_step, step) {
    (some(:changed(before, _)), :changed(_, after)) if is_same_run =>
      @last_step = :changed(before, after)
    else => {
      @other_steps.record(@last_step)
      @last_step = step
    }
  }

  @last_field = field.map(name => Text(name))
}

// Whatever is typed next, even in the same field, is a new step.
pub fn end_typing() { @last_field = none }

// Returns the step to undo, if there is one.
pub fn go_back() -> Step? {
  step = copy try @last_step
  @other_steps.undo(edit @last_step)
  end_typing()
  step
}

// Returns the step to redo, if there is one.
pub fn go_forward() -> Step? {
  if not @other_steps.redo(edit @last_step) { return none }
  end_typing()
  some(@last_step else panic("only a step can be redone"))
}

pub fn follow_own_change(change_count: Int) { @own_count = change_count }

// After another tab has changed an order, Undo here could erase that work, so the steps are
// forgotten. They're kept if it has only opened one.
pub fn follow_other_tab(change_count: Int) {
  end_typing()
  if change_count == @own_count { return }
  @other_steps.clear()
  @last_step = none
}
