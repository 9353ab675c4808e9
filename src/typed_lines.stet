// Cuts a label's text into clean lines, before anything is read from them.
import unicode
import ./inputs { Mistake, single_spaced, without_invisibles }

// An editor may show these as line breaks, and a comment would then hide the line after it.
fn refuse_stray_breaks(text: Str) {
  for at, line in text.lines() {
    for char in unicode.trim(line).chars {
      stray = match char {
        '\r' => "a carriage return inside the line"
        '\u{b}' | '\u{c}' | '\u{85}' | '\u{2028}' | '\u{2029}' =>
          "an unusual line break inside the line, so type it again"
        else => continue
      }

      fail Mistake { location: :label_line(at + 1), message: "there's {stray}" }
    }
  }
}

pub fn single_spaced_lines(text: Str) -> List<Text> {
  claim result.size == text.lines().size
  claim every at, line in text.lines() { result[at] == single_spaced(line) }

  text.lines().map(line => single_spaced(line))
}

pub fn read(text: Str) -> List<Text> {
  claim if succeeds { result == single_spaced_lines(without_invisibles(text)) }

  visible = without_invisibles(text)
  refuse_stray_breaks(visible)
  single_spaced_lines(visible)
}
