// The reader's notebook, which is saved in the browser and shared by its tabs.
import storage
import widgets/dialog
import ./rules/notebook { Notebook, Step }
import ./rules/sketch { Series }

const blank_notebook = Notebook()

live saved = storage.slot("notebook", blank_notebook)

pub live book = @saved.value

// The step is applied to the newest saved notebook, so a stale tab can't undo another's reveal.
pub fn take_step(series: Series, step: Step) { @saved.change(it => it.apply(series, step)) }

pub fn sign(name: Str) { @saved.change(it => it.sign(name)) }

fn hand_on() { @saved.change(it => it.hand_on()) }

// Returns whether the reader went through with it.
pub fn ask_to_hand_on() -> Bool {
  detail = "The next reader starts with blank charts, and you can’t come back to your results. "
    + "Your revealed lines stay as they are, and show in gray after each of their reveals."
  if not await dialog.confirm(
    "Hand over to the next reader?",
    detail: detail,
    accept: "Hand over",
  ) {
    return false
  }

  hand_on()
  true
}
