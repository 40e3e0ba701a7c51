// The teacher's plan, and the chart that she's typing. Both outlast a reload.
import storage
import ./rules/plan { Draft, Plan }

live saved_plan = storage.slot("plan", Plan {})
live saved_draft = storage.slot("draft", Draft {}, area: :session)

pub live current = @saved_plan.value
pub live draft = @saved_draft.value

pub fn set_draft(typed: Draft) { @saved_draft.set(typed) }

// A draft that's refused stays in the form.
pub fn save_draft() {
  typed = copy @draft
  @saved_plan.change(it => it.put(typed))
  set_draft(Draft {})
}
