// Builds output as whole lines that fit a terminal.
import unicode/wrapping

pub const width = 79

pub type Page { pub readonly lines: List<Text> = [] }

pub fn Page.new() -> Page { Page {} }

pub fn Page.line(edit self, text: Str = "") { @lines.push(text) }

// Wraps the text after the label, and lines up its later rows with its first. A line break
// in the text is just a space.
pub fn Page.paragraph(edit self, text: Str, label: Str = "") {
  rows = wrapping.at_spaces(
    text.replace("\n", " "),
    F64(width - label.size),
    word => F64(word.char_count()),
  )
  for i, row in rows {
    @lines.push(if i == 0 { label + row } else { " ".repeat(label.size) + row })
  }
}

test "a paragraph hangs from its label" {
  var page = Page.new()
  page.paragraph("swan\n".repeat(16), label: "  1. ")
  expect page.lines == ["  1. " + "swan ".repeat(14) + "swan", "     swan"]
}
