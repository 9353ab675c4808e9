// Lays out a report's sections for the terminal.
import printf
import unicode

pub type Body = lines(List<Text>) | grid(rows: List<List<Text>>, alignments: List<unicode.Align>)

pub data Section { heading: Text, body: Body }

// Names come from files, so any control characters in them are made harmless here.
fn Section.text(self) -> Text {
  body = match @body {
    :lines(lines) => lines.map(line => "  {line}")
    :grid(rows, alignments) =>
      unicode.format_table(rows, alignments).lines().map(line => "  {line}")
  }

  ([@heading] + body).map(line => "{printf.replace_control_chars(line)}\n").join("")
}

pub fn lay_out(sections: [Section]) -> Text { sections.map(section => section.text()).join("\n") }
