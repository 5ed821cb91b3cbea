// The steps for Undo and Redo.
import ./drawing { Drawing }
import ./street { Street }

const most_steps = 1000

// A visit holds no drawing, since another tab may change the street's in the meantime.
pub type Step = visit(Street) | redraw(Drawing)

pub type History { behind: List<Step> = [], ahead: List<Step> = [] }

pub fn History.new() -> History { History {} }

pub fn History.can_undo(self) -> Bool { not @behind.is_empty() }

pub fn History.can_redo(self) -> Bool { not @ahead.is_empty() }

// Takes the step that would undo what has just been done.
pub fn History.record(edit self, take way_back: Step) {
  @behind.push(way_back)
  if @behind.size > most_steps { _ = @behind.remove(0) }
  @ahead.clear()
}

// Returns the step for Redo or Undo to take, and notes the way back to `shown`.
pub fn History.retrace(edit self, shown: Drawing, is_forward: Bool) -> Step? {
  claim (result is none) == not (if is_forward { old @can_redo() } else { old @can_undo() })

  // No step changes the drawing of any street but the one that's shown.
  claim if result is some(:redraw(drawing)) { drawing.street == shown.street }

  step = try (if is_forward { next_of(edit @ahead, shown) } else { next_of(edit @behind, shown) })
  way_back: Step = if step is :visit(_) { :visit(shown.street) } else { :redraw(shown) }
  if is_forward { @behind.push(way_back) } else { @ahead.push(way_back) }
  step
}

// Not every pick is recorded, so the next change may be on another street. Going there comes first.
fn next_of(edit steps: List<Step>, shown: Drawing) -> Step? {
  if steps.last() is some(:redraw(drawing)) and drawing.street != shown.street {
    return :visit(drawing.street)
  }

  steps.pop()
}
