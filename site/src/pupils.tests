// A small class, and what a teacher does with its hand-ins. On Saltmere's charts 1 and 3, Ana stays
// level and Ben traces the real line. Cy goes the wrong way on chart 1, and Dee on chart 3.
import test_tabs { BrowserTab, css, open_tab }
import ./gestures { part }
import ./rules/lesson { Lesson }
import ./rules/notebook { Notebook }
import ./rules/report
import ./rules/samples { Figure, draw_and_reveal }
import ./saltmere

// A chart's number, and the guesses for it.
pub type Drawn = (Int, List<Figure>)

pub fn notebook_of(revealed: [Drawn], lesson: Lesson = saltmere.article) -> Notebook {
  var notebook = Notebook()
  for (chart, guesses) in revealed {
    draw_and_reveal(edit notebook, lesson.passages[chart - 1].series, guesses)
  }

  notebook
}

// The text that a student copies after revealing each of these, in a browser of their own.
pub fn results_of(name: Str, revealed: [Drawn], lesson: Lesson = saltmere.article) -> Text {
  var notebook = notebook_of(revealed, lesson: lesson)
  notebook.sign(name)
  report.write(lesson, notebook)
}

// Twelve guesses in a straight line.
pub fn straight(first: Figure, yearly_change: Figure) -> List<Figure> {
  List.filled_by(12, i => first + yearly_change * i)
}

pub const traced_1: Drawn = (1, [23, 21.5, 21, 22, 23.5, 25.5, 27.5, 29, 31, 32.5, 33.5, 34])

pub const traced_2: Drawn =
  (2, [1190, 1215, 1230, 1240, 1245, 1240, 1250, 1255, 1250, 1260, 1265, 1270])

const traced_3: Drawn =
  (3, [7950, 8160, 8330, 8450, 8500, 8390, 8170, 7880, 7560, 7250, 6980, 6760])

pub const level_1: Drawn = (1, List.filled(11, 25.5) + [34])
const level_3: Drawn = (3, List.filled(11, 7720) + [6760])
pub const falling_1: Drawn = (1, straight(24.5, -1))
pub const rising_3: Drawn = (3, straight(7870, 150))

pub fn ana() -> Text { results_of("Ana", [level_1, level_3]) }
pub fn ben() -> Text { results_of("Ben", [traced_1, traced_3]) }
pub fn cy() -> Text { results_of("Cy", [falling_1]) }
pub fn cy_again() -> Text { results_of(" CY ", [falling_1, rising_3]) }
pub fn dee() -> Text { results_of("Dee", [rising_3]) }

// Ana's second guess is refused. test/hand_ins.txt is a copy of these three, for a script.
pub fn ana_twice() -> Text {
  [results_of("Ana", [level_1]), results_of("Ben", [traced_1]), results_of("Ana", [traced_1])].join(
    "\n"
  )
}

// Ben's has been wrapped at 60 columns, and quoted.
pub fn all_four() -> Text {
  var quoted = ""
  for line in ben().lines() {
    quoted.add("\n> ")
    var column = 0
    for letter in line.chars {
      if column > 0 and column % 58 == 0 { quoted.add("\n> ") }
      quoted.push_char(letter)
      column += 1
    }
  }

  "Dear Ms. Roy,\n{ana()}\nThanks!\n\nOn Monday, Ben wrote:{quoted}\nHi {cy()} Hello, {dee()}\nBye"
}

pub const inbox_field = "Paste hand-ins here"

// What the teacher is told became of each hand-in.
pub fn listed(tab: BrowserTab) -> List<Text> { tab.texts(css(".receipts li")) }

pub fn collect(tab: BrowserTab, pasted: Str) -> List<Text> {
  tab.paste(inbox_field, pasted)
  listed(tab)
}

pub fn open_class(pasted: Str) -> BrowserTab {
  tab = open_tab("/#class")
  _ = collect(tab, pasted)
  tab
}

pub fn uncover(tab: BrowserTab, chart: Int, steps: Int) {
  for step in 1..=steps {
    tab.press_in(part(chart, ".segmented :nth-child({step + 1})"), "enter")
  }
}

// The middle line's values, as they're given to a screen reader.
pub fn middle_of(tab: BrowserTab, chart: Int) -> Text {
  spoken = tab.attribute(part(chart, ".layer:has(.middle)"), "aria-label") else ""
  spoken.replace("The middle line: ", "")
    .split_text("; ")
    .list()
    .map(it => it.words().list()[1])
    .join(" ")
}
