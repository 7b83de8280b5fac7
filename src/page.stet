// Collects the lines to print, and has the small tools of English that every writer here needs.
import unicode/wrapping

pub const width = 78

pub type Page { pub readonly lines: List<Text> = [] }

pub fn Page.new() -> Page { Page {} }

// Adds a paragraph, wrapped to the page's width.
pub fn Page.say(edit self, paragraph: Str) { @block(wrap(paragraph)) }

// Adds these sentences as one paragraph, if there are any.
pub fn Page.say_all(edit self, sentences: [Text]) {
  if not sentences.is_empty() { @say(sentences.join(" ")) }
}

// Adds lines that are already laid out, with a blank line after them.
pub fn Page.block(edit self, lines: [Text]) {
  @lines.extend(lines)
  @lines.push("")
}

// Adds the line that the player types under.
pub fn Page.prompt(edit self, line: Str) { @lines.push(line) }

// Returns the page as one line, for finding a phrase wherever it was wrapped.
pub fn Page.unwrapped(self) -> Text { @lines.join(" ").words().list().join(" ") }

pub fn wrap(paragraph: Str, columns: Int = width) -> List<Text> {
  wrapping.at_spaces(paragraph, F64(columns), word => F64(word.char_count()))
}

// Wraps the text in a column beside its label.
pub fn labeled(label: Str, label_width: Int, text: Str) -> List<Text> {
  var lines = List<Text>()
  for line in wrap(text, width - label_width) {
    margin = if lines.is_empty() { label } else { "" }
    lines.push(margin.pad_end(label_width) + line)
  }

  lines
}

pub fn capitalize(text: Str) -> Text {
  first = text.first_bytes(1)
  first.upper_ascii() + text[first.size..]
}

// Joins items as in "this, that and the other".
pub fn listing(items: [Text]) -> Text {
  if items.size < 2 { return items.join("") }
  last = items.size - 1
  "{items[..last].join(", ")} and {items[last]}"
}
