// The teacher's plan, and the chart that she's typing. Both outlast their tab. All tabs share one
// form, since a stale copy of a chart could be saved over newer work.
import storage
import extra/sortable
import widgets/dialog
import ./rules/plan { Draft, Plan }

live saved_plan = storage.slot("plan", Plan {})
live saved_draft = storage.slot("draft", Draft {})

pub live current = @saved_plan.value
pub live draft = @saved_draft.value

pub fn set_draft(typed: Draft) { @saved_draft.set(typed) }

fn change_plan<E>(change: pure fn(edit Plan) fails E) fails E { @saved_plan.change(change) }

// A draft that's refused stays in the form.
pub fn save_draft() {
  typed = copy @draft
  change_plan(it => it.put(typed))
  set_draft(Draft {})
}

// Puts `next` in the form, but asks first if that would lose some typing. Returns whether it did.
pub fn open_draft(next: Draft) -> Bool {
  if @draft != Draft {} and not @current.charts.has(@draft) {
    question = "Discard what you’ve typed?"
    if not await dialog.confirm(question, accept: "Discard", is_destructive: true) { return false }
  }

  set_draft(next)
  Window.focus("rows")
  true
}

pub action remove_chart(chart: Draft) {
  skip if running

  question = "Remove “{chart.title}” from the lesson?"
  if await dialog.confirm(question, accept: "Remove", is_destructive: true) {
    change_plan(it => it.charts.retain(other => other.id != chart.id))
  }
}

pub fn move_chart(move: sortable.Move<Int?>) {
  change_plan(it => move.apply(edit it.charts, chart => chart.id))
}

pub fn set_title(title: Str) { change_plan(it => it.title = title) }
pub fn set_introduction(words: Str) { change_plan(it => it.introduction = words) }
pub fn set_has_saltmere(is_wanted: Bool) { change_plan(it => it.has_saltmere = is_wanted) }
