// The teacher's class, which is saved in the browser and shared by its tabs.
import storage
import widgets/dialog
import ./rules/hand_in
import ./rules/roster { Receipt, Roster }

const empty_roster = Roster()

live saved = storage.slot("class", empty_roster)

pub live current = @saved.value

// The change is made to the newest saved class, so a stale tab can't replace another's guess.
fn change_roster<R: Owned>(change: pure fn(edit Roster) -> R) -> R { @saved.change(change) }

pub fn collect(pasted: Str) -> List<Receipt> {
  found = hand_in.find_all(pasted)
  change_roster(it => it.collect(found))
}

pub action remove_student(student: Text, name: Text) {
  skip if running

  question = "Remove {name} from the class?"
  detail = "All of their sketches go too, of any lesson."
  if await dialog.confirm(question, detail: detail, accept: "Remove", is_destructive: true) {
    change_roster(it => it.remove(student))
    Window.focus("students")
  }
}

// Returns whether she went through with it.
pub fn ask_to_empty() -> Bool {
  detail =
    "Every student and sketch goes. You can get them back only by pasting the hand-ins again."
  if not await dialog.confirm(
    "Empty the class?",
    detail: detail,
    accept: "Empty it",
    is_destructive: true,
  ) {
    return false
  }

  change_roster(it => it.clear())
  true
}
