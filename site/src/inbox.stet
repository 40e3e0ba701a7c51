// Where the teacher pastes hand-ins, and is told what became of each.
import ./classroom
import ./rules/hand_in { Entry }
import ./rules/lesson { Lesson }
import ./rules/roster { Receipt, most_students }

pub view Inbox(lesson: Lesson) {
  var receipts = List<Receipt>()
  var pastes = 0

  live size = classroom.current.students.size

  fn collect(pasted: Str) {
    if pasted.is_blank() { return }
    @receipts = classroom.collect(pasted)
    @pastes += 1
  }

  // Left to itself, Chromium inserts a line at a time, which takes minutes for a whole class.
  fn intercept(event: TextEvent) {
    if event.is_composing or event.text.is_empty() { return }
    event.prevent_default()
    collect(event.text)
  }

  // Text that does reach the field is reported once for each line, with no pause between.
  action collect_input(held: Text) {
    restart if running

    await sleep(0ms)
    collect(held)
  }

  action empty_class() {
    skip if running

    if await classroom.ask_to_empty() {
      @receipts = []
      Window.focus("hand-ins")
    }
  }

  <section class="sheet-of-paper stack inbox" aria-label="Collect">
    // A hand-in has findings and real values in its text, so the field never holds it. Text that's
    // dropped, or comes from a phone's keyboard, arrives as input and not as a paste.
    <label>
      "Paste hand-ins here"
      <textarea
        id="hand-ins"
        autocomplete="off"
        spellcheck="false"
        placeholder="One or many, emails and all. They’re taken at once, and their text isn’t shown."
        value=""
        on.paste.prevent={collect(event.text)}
        on.beforeinput={if value.is_empty() { intercept(event) }}
        on.input={if not event.is_composing and not value.is_blank() { collect_input(value) }}
        on.compositionend={collect_input(event.text)}
      ></textarea>
    </label>
    <div aria-live="polite">
      if not @receipts.is_empty() {
        <Receipts key={@pastes} receipts={@receipts} lesson={lesson}/>
      }
    </div>
    <div class="row">
      <strong class="class-size">"{@size.with_noun("student", "students")} in the class"</strong>
      <button class="ghost end" disabled={@size == 0} on.click={empty_class()}>
        "Empty the class"
      </button>
    </div>
  </section>
}

view Receipts(receipts: [Receipt], lesson: Lesson) {
  live refused = receipts.count(receipt => receipt.is_refusal())

  if receipts.size > 1 {
    <p class="tally">"Of {receipts.size} hand-ins, {refusals(@refused)} refused."</p>
  }
  <ol class="receipts" tabindex="0" aria-label="What became of each">
    for i, receipt in receipts key i {
      <li class.danger={receipt.is_refusal()}>
        {describe(receipt, lesson, @refused == receipts.size)}
      </li>
    }
  </ol>
}

table refusals(count: Int) -> Text {
  0    => "none was"
  1    => "1 was"
  else => "{count} were"
}

fn describe(receipt: Receipt, lesson: Lesson, are_all_refused: Bool) -> Text {
  match receipt {
    :added(name, charts) => "Added {name}, with {charts.with_noun("chart", "charts")}."
    :extended(name, charts) => "Added {charts.with_noun("new chart", "new charts")} for {name}."
    :unchanged(name) => "Nothing changed: you already have all of this from {name}."
    :conflict(name, entry) => "Refused: {name} has already handed in a different guess for {chart_named(entry, lesson)}. If this is another student, they need another name."
    :full(name) =>
      "Refused: the class already has {most_students} students, so there’s no room for {name}."
    :damaged => "Refused: its code is damaged. Ask for the results to be copied again."
    :without_code => "{if are_all_refused { "Nobody added" } else { "Refused" }}: this text has no code. Ask for all that “Copy my results” now gives."
  }
}

fn chart_named(entry: Entry, lesson: Lesson) -> Text {
  position = lesson.passages.find_where(passage => passage.series == entry.sketch.series)
    else return "“{entry.title}”, which isn’t in view"
  "chart {position + 1}, “{lesson.passages[position].title}”"
}
