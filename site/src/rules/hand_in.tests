import ./amounts
import ./samples { Figure, draw_and_reveal, handed, lesson_of, marks, revealed, yearly }
import ./sketch { Series }

const rising = yearly([10, 20], [30, 40])
const falling = yearly([40, 30], [20, 10])

fn ana() -> HandIn { handed("Ana", [(rising, [25, 30]), (falling, [30, 35])]) }
fn ben() -> HandIn { handed("Bén 李", [(falling, [20, 10])]) }

test "a hand-in leaves out what's hidden, other lessons' sketches, and earlier readers'" {
  (elsewhere, earlier) = (yearly([1, 2], [3, 4]), yearly([4, 3], [2, 1]))
  var notebook = Notebook()
  draw_and_reveal(edit notebook, earlier, [2, 3])
  notebook.hand_on()
  for series in [elsewhere, rising] { draw_and_reveal(edit notebook, series, [2, 3]) }

  notebook.apply(falling, :draw(marks(falling, [2, 3])))
  expect HandIn("Ana", lesson_of([earlier, falling, rising]), notebook).entries
    == [Entry { title: "Chart 3", sketch: revealed(rising, [2, 3]) }]
}

test "codes are found in order, however email wraps and quotes them" {
  (width, quote) = (each(1, 7, 60, 76), each("", "> ", ">> ", "\u{a0}> > "))
  letter = "Hi!\n{ana().code()}\nThanks, and this is from Ben: {ben().code()} Bye"
  pieces = letter.bytes.chunks(width).map(it => quote + it.utf8_lossy())
  expect find_all(pieces.join("\r\n")) == [:whole(ana()), :whole(ben())]
}

test "a code is found amid any text" (before: Text, after: Text) {
  expect find_all("{before}{ana().code()}{after}").has(:whole(ana()))
}

test "a code with any one character changed is damaged, and its neighbors aren't" {
  code = ben().code().replace("\n", "")
  for at in 0..code.size {
    for other in ["A", "b", "=", " ", "é"] {
      changed = "{code[..at]}{other}{code[at + 1..]}"
      if changed == code { continue }
      expect find_all("{ana().code()}{changed}{ana().code()}")
        == [:whole(ana()), :damaged, :whole(ana())]
    }
  }
}

test "a code that's cut short anywhere is refused, and doesn't swallow the next" {
  (heading, code) = ("Reader 12 in this browser\n", ben().code())
  for size in 0..code.size {
    refusal = if size < opening.size { Found.without_code } else { Found.damaged }
    expect find_all("{heading}{code[..size]}") == [refusal]
    expect find_all("{heading}{code[..size]}\n{heading}{ana().code()}") == [refusal, :whole(ana())]
  }
}

test "a text with no code is one refusal" {
  expect find_all(each("", "Hello", "Reader in this browser", "Reader 1")) == [:without_code]
}

test "a code that no page could have copied is damaged, though its checksum is right" {
  forged = each(
    handed("Ana", [(rising, [25, 9_000_000_000_000_000])]),
    handed("Ana", [(rising, [-1, 30])]),
    handed("Ana", []),
    HandIn { ..ana(), name: " " },
    HandIn { ..ana(), name: "Ana\nBen" },
  )
  expect find_all(forged.code()) == [:damaged]
}

test "any sketch that can be drawn reads back" (
  values: [amounts.Amount; 4],
  first: Int,
  second: Int,
) {
  series = Series.split([1, 2, 3, 9999], values, 2) else panic("it has two of each")
  sketch =
    revealed(series, [first, second].map(guess => Figure.units(series.axis().snap(guess / 2))))
  hand_in = HandIn { name: "Ana", entries: [Entry { title: "", sketch }] }
  expect find_all(hand_in.code()) == [:whole(hand_in)]
}

// A student's page and her teacher's may be different versions.
test "the first version's code still reads" {
  code = """
    [trend-code]
    gt8wq+1IQsOpbiDmnY6hAmwtAYlHQ2hhcnQgMYNznZ+zIOiDIQfEPtvE6QIg
    ThAn6QJAnDB16QTQB9EH0gfTB2IZIE4ZECcBpOxFfA==
    [end-of-code]
    """
  expect find_all(code) == [:whole(ben())]
}
