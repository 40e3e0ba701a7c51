// A student's name, as it goes on a hand-in.
import unicode

pub const longest = 40

pub type Name = Text where 1 <= it.char_count() <= longest

pub type Refusal = blank | too_long

// Extra spaces are dropped, and an accented letter is one character however it was typed.
pub fn read(typed: Str) -> Name fails Refusal {
  tidy = unicode.nfc(unicode.words(typed).join(" "))
  if not has_ink(tidy) { fail Refusal.blank }
  Name.of(tidy) else fail Refusal.too_long
}

fn has_ink(text: Str) -> Bool {
  for letter in text.chars {
    if letter != ' ' and not unicode.is_default_ignorable(letter) { return true }
  }

  false
}

// Two names have the same key if they differ only in case or in extra spaces.
pub fn key(name: Str) -> Text { unicode.name_key(unicode.words(name).join(" ")) }
