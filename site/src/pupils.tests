// The four students of the ticket's cases, and what a teacher does with their hand-ins.
import test_tabs { BrowserTab, css, open_tab }
import ./gestures { part }
import ./rules/lesson { Lesson }
import ./rules/notebook { Notebook }
import ./rules/report
import ./rules/sketch { Year }
import ./saltmere

// A chart's number, and the guesses for it in thousandths.
pub type Drawn = (Int, List<Int>)

pub fn notebook_of(revealed: [Drawn], lesson: Lesson = saltmere.article) -> Notebook {
  var notebook = Notebook()
  for (chart, guesses) in revealed {
    series = lesson.passages[chart - 1].series
    var marks = Map<Year, Int>()
    for i, year in series.missing_years() { marks[year] = guesses[i] }

    notebook.apply(series, :draw(marks))
    notebook.apply(series, :reveal)
  }

  notebook
}

// The text that a student copies after revealing each of these, in a browser of their own.
pub fn results_of(name: Str, revealed: [Drawn], lesson: Lesson = saltmere.article) -> Text {
  var notebook = notebook_of(revealed, lesson: lesson)
  notebook.sign(name)
  report.write(lesson, notebook)
}

pub const traced_1: Drawn =
  (1, [230, 215, 210, 220, 235, 255, 275, 290, 310, 325, 335, 340].map(it => it * 100))

pub const traced_2: Drawn =
  (2, [1190, 1215, 1230, 1240, 1245, 1240, 1250, 1255, 1250, 1260, 1265, 1270].map(it => it * 1000))

const traced_3: Drawn =
  (3, [795, 816, 833, 845, 850, 839, 817, 788, 756, 725, 698, 676].map(it => it * 10_000))

pub const level_1: Drawn = (1, List.filled(11, 25_500) + [34_000])
const falling_1: Drawn = (1, List.filled_by(12, i => 24_500 - i * 1000))
const rising_3: Drawn = (3, List.filled_by(12, i => 7_870_000 + i * 150_000))

pub fn ana() -> Text {
  results_of("Ana", [level_1, (3, List.filled(11, 7_720_000) + [6_760_000])])
}

pub fn ben() -> Text { results_of("Ben", [traced_1, traced_3]) }
pub fn cy() -> Text { results_of("Cy", [falling_1]) }
pub fn cy_again() -> Text { results_of(" CY ", [falling_1, rising_3]) }
pub fn dee() -> Text { results_of("Dee", [rising_3]) }

// Ben's has been wrapped at 60 columns, and quoted.
pub fn all_four() -> Text {
  var quoted = ""
  for line in ben().lines() {
    quoted.add("\n> ")
    var column = 0
    for letter in line.chars {
      if column > 0 and column % 58 == 0 { quoted.add("\n> ") }
      quoted.push_char(letter)
      column += 1
    }
  }

  "Dear Ms. Roy,\n{ana()}\nThanks!\n\nOn Monday, Ben wrote:{quoted}\nHi {cy()} Hello, {dee()}\nBye"
}

// Returns what became of each hand-in.
pub fn collect(tab: BrowserTab, pasted: Str) -> List<Text> {
  tab.paste("Paste hand-ins here", pasted)
  tab.texts(css(".receipts li"))
}

pub fn open_class(pasted: Str) -> BrowserTab {
  tab = open_tab("/#class")
  _ = collect(tab, pasted)
  tab
}

pub fn uncover(tab: BrowserTab, chart: Int, steps: Int) {
  for step in 1..=steps {
    tab.press_in(part(chart, ".segmented :nth-child({step + 1})"), "enter")
  }
}

// The middle line's values, as they're given to a screen reader.
pub fn middle_of(tab: BrowserTab, chart: Int) -> Text {
  spoken = tab.attribute(part(chart, ".layer:has(.middle)"), "aria-label") else ""
  spoken.replace("The middle line: ", "")
    .split_text("; ")
    .list()
    .map(it => it.words().list()[1])
    .join(" ")
}
