// Text as it's saved. The first release took text that showed nothing, such as a zero-width space,
// and its rows still have to load. So these are looser than the types in share/wording.stet, which
// are the ones for an export to take.
import unicode

pub type UserName = Text where is_not_spaces(it) and it.char_count() <= 100
pub type RoomName = Text where is_not_spaces(it) and it.char_count() <= 60
pub type Title = Text where is_not_spaces(it) and it.char_count() <= 120
pub type Note = Text where is_not_spaces(it) and it.char_count() <= 2_000

fn is_not_spaces(text: Str) -> Bool { not unicode.trim(text).is_empty() }

// A form shows this in place of such text, so that it can be corrected.
pub const stand_in = "(blank)"
