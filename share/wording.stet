// The kinds of text that people type. A form shows the message that follows each `where`.
import unicode

pub type UserName = Text
  where has_words(it) and it.char_count() <= 100, "Enter a name of up to 100 characters."

pub type Trade = Text where it.char_count() <= 40, "Keep the trade to 40 characters."

pub type RoomName = Text
  where has_words(it) and it.char_count() <= 60, "Name the room, in up to 60 characters."

pub type Floor = Text where it.char_count() <= 40, "Keep the floor to 40 characters."

pub type Title = Text
  where has_words(it) and it.char_count() <= 120, "Say what's wrong, in up to 120 characters."

pub type Description = Text where it.char_count() <= 2_000, "Keep this to 2,000 characters."

pub type Note = Text
  where has_words(it) and it.char_count() <= 2_000, "Write a few words, up to 2,000 characters."

// Unlike `is_blank`, this isn't fooled by a zero-width space, or by anything else that shows
// nothing.
pub fn has_words(text: Str) -> Bool {
  for character in text.chars {
    if can_be_read(character) { return true }
  }

  false
}

const blank_braille = '\u{2800}'  // Unicode calls this a symbol.

fn can_be_read(character: Char) -> Bool {
  unicode.is_printable(character)
    and not character.is_space()
    and not unicode.is_default_ignorable(character)
    and unicode.mark_category(character) is none
    and character != blank_braille
}

// Names have the same key if they differ only in case, in spacing or in invisible characters.
pub fn name_key(name: Str) -> Text {
  var seen = ""
  for character in name.chars {
    if character.is_space() or character == blank_braille {
      seen.push(' ')
    } else if unicode.is_printable(character) and not unicode.is_default_ignorable(character) {
      seen.push_char(character)
    }
  }

  unicode.name_key(unicode.words(seen).join(" "))
}
