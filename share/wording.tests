// Spaces, characters with no width, fillers that draw as a gap, a control code and a lone accent.
const unreadable: List<Text> = [
  "", " \t\n", "\u{a0}", "\u{3000}", "\u{200b}", "\u{200d}", "\u{2060}", "\u{feff}", "\u{ad}",
  "\u{202e}", "\u{fe0f}", "\u{e0041}", "\u{3164}", "\u{2800}", "\u{7}", "\u{301}",
]

test "no mix of characters that show nothing is taken as a name, a title or a note" {
  for first in unreadable {
    for second in unreadable {
      text = first + second
      expect UserName.of(text) is none and RoomName.of(text) is none
      expect Title.of(text) is none and Note.of(text) is none
    }
  }
}

test "one character that can be read is enough, in any script" {
  word = each("a", "7", "?", "é", "厨", "ب", "कि", "👍", "👩\u{200d}🔧")
  for padding in unreadable { expect has_words("{padding}{word}{padding}") }
}

test "names that look alike share a key, and others don't" {
  alike = each("sun room", " Sun  room", "Sun\u{a0}room", "Sun ro\u{ad}om", "Sun room \u{200b}")
  expect name_key(alike) == name_key("Sun room")
  for other in ["Sunroom", "Sun room 2", "Su\u{308}n room"] {
    expect name_key(other) != name_key(alike)
  }
}
