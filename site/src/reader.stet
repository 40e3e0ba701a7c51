// The reader's notebook, which is saved in the browser and shared by its tabs.
import storage
import ./rules/notebook { Notebook, Step }
import ./rules/sketch { Series }

live saved = storage.slot("notebook", Notebook())

pub live book = @saved.value

// The step is applied to the newest saved notebook, so a stale tab can't undo another's reveal.
pub fn take_step(series: Series, step: Step) { @saved.change(it => it.apply(series, step)) }
