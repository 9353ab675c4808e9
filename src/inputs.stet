// What the readers of the label, the table and the claims have in common.
import unicode

pub type Location = label | label_line(Int) | nutrients | nutrients_line(Int) | claim_text(Text)

// Something wrong in what the buyer entered.
pub data Mistake { location: Location, message: Text }

// Why a label's line, or a claim, can't be read. The reader that catches it knows where that is,
// and makes it a Mistake.
pub data Unreadable { message: Text }

// Pasted text may have these anywhere, even beside a quote or a line's end, so each reader drops
// them before it looks at anything else.
pub fn without_invisibles(text: Str) -> Text {
  claim result.char_list()
    == text.char_list().filter(char => not unicode.is_default_ignorable(char))

  var visible = ""
  for char in text.chars {
    if not unicode.is_default_ignorable(char) { visible.push_char(char) }
  }

  visible
}

// Trims the text, and puts one plain space between its words. Pasted text often has other kinds.
pub fn single_spaced(text: Str) -> Text { unicode.words(text).join(" ") }

// Puts the text in lower case, with single spaces.
pub fn folded(text: Str) -> Text { single_spaced(unicode.name_key(text)) }

// Names are the same if they differ only in case, spacing or the shape of an apostrophe.
pub fn name_key(name: Str) -> Text { folded(name).replace("‘", "'").replace("’", "'") }
