// What a reader hands in, and the code that carries it through email.
import bytes { Bytes }
import codec
import crc
import ./lesson { Lesson }
import ./names { Name }
import ./notebook { Notebook }
import ./sketch { Sketch }

// The headline is only for naming a chart that the teacher no longer has in view.
pub data Entry { title: Text, sketch: Sketch }

pub type HandIn { pub readonly name: Name, pub readonly entries: List<Entry> }
  claim every entry in @entries { entry.sketch.is_revealed }
  // allow(slow-guard): there's one entry for each chart of a lesson, and a person drew each.
  claim every later in 0..@entries.size {
    every earlier in 0..later {
      @entries[earlier].sketch.series != @entries[later].sketch.series
    }
  }

HandIn is Bytes

// It has just the present reader's revealed sketches of this lesson.
pub fn HandIn.new(name: Name, lesson: Lesson, notebook: Notebook) -> HandIn {
  claim result.name == name
  claim every entry in result.entries {
    any passage in lesson.passages { entry.sketch == notebook.sketch(passage.series) }
  }

  claim every passage in lesson.passages {
    if notebook.sketch(passage.series).is_revealed {
      any entry in result.entries { entry.sketch == notebook.sketch(passage.series) }
    }
  }

  entries = lesson.passages
    .map(passage => Entry { title: passage.title, sketch: notebook.sketch(passage.series) })
    .filter(entry => entry.sketch.is_revealed)
  HandIn { name, entries }
}

const opening = "[trend-code]"
const ending = "[end-of-code]"
const line_width = 60
const checksum_size = 4

pub fn HandIn.code(self) -> Text {
  var sealed = bytes.encode(self)
  sealed.put_be32(crc.crc32(0, sealed))
  "{opening}\n{codec.base64_wrapped(sealed, width: line_width, line_ending: "\n")}{ending}"
}

pub type Found = whole(HandIn) | damaged | without_code

type Mark = heading | opening | ending

// Returns each hand-in in the text, in order. A text that has none is one `without_code`.
pub fn find_all(pasted: Str) -> List<Found> {
  // Email may break a line anywhere, even in a marker, and then indent or quote it.
  text = pasted.bytes.filter(byte => ' ' < byte <= '~' and byte != '>')

  // `unfinished` is what the hand-in that's being read will be, unless its code comes to an end.
  var found = List<Found>(), unfinished: Found? = none, start = 0
  for at in 0..text.size {
    match mark_at(text[at..]) else continue {
      :heading => {
        if unfinished is some(earlier) { found.push(earlier) }
        unfinished = Found.without_code
      }
      :opening => {
        if unfinished == Found.damaged { found.push(:damaged) }
        unfinished = Found.damaged
        start = at + opening.size
      }
      :ending => {
        code = if unfinished == Found.damaged { unseal(text[start..at]) } else { none }
        found.push(if code is some(hand_in) { :whole(hand_in) } else { :damaged })
        unfinished = none
      }
    }
  }

  if unfinished is some(last) { found.push(last) }
  if found.is_empty() { [:without_code] } else { found }
}

fn mark_at(text: [u8]) -> Mark? {
  if text.starts_with(opening) { return Mark.opening }
  if text.starts_with(ending) { return Mark.ending }

  // All copied results say "Reader 1 in this browser", even those from before there were codes.
  number = try text.strip_prefix("Reader")
  digits = try number.find_where(byte => not byte.is_digit())
  if digits > 0 and number[digits..].starts_with("inthisbrowser") { Mark.heading } else { none }
}

fn unseal(code: [u8]) -> HandIn? {
  sealed = try codec.from_base64_exact(code, codec.base64_standard)
  if sealed.size < checksum_size { return none }
  content = sealed[..sealed.size - checksum_size]
  if sealed.be32(content.size) != crc.crc32(0, content) { return none }
  hand_in = try bytes.try_decode<HandIn>(content)
  if hand_in.could_be_copied() { hand_in } else { none }
}

// Anyone can work out a checksum. A guess far off its chart would spoil the whole class's results.
fn HandIn.could_be_copied(self) -> Bool {
  tidy = names.read(@name) catch _ { return false }
  tidy == @name and not @entries.is_empty() and @entries.all(entry => is_on_chart(entry.sketch))
}

fn is_on_chart(sketch: Sketch) -> Bool {
  axis = sketch.series.axis()
  sketch.guesses.all(guess => guess is some(value) and axis.low <= value <= axis.high)
}
