// The kinds of text that people type. A form shows the message that follows each `where`.
import unicode

// A page names a fact between braces, so the name can't have any of its own.
pub type FactName = Text
  where is_one_line(it, 60) and not it.has('{') and not it.has('}'),
    "Enter a name of up to 60 characters, without curly braces."

pub type FactValue = Text where is_one_line(it, 200), "Enter a value of up to 200 characters."

pub const max_spellings = 20

// The other ways of writing one value.
pub type Spellings = List<FactValue> where it.size <= max_spellings

pub type FactNote = Text where it.char_count() <= 300, "Keep the note to 300 characters."
pub type Title = Text where not it.is_blank() and not it.has_controls(), "Enter a title."
pub type Chapter = Text where is_one_line(it, 40), "Enter a chapter of up to 40 characters."

// The most pages that one list has.
pub const max_listed_pages = 20_000

pub const context_characters = 70

// Some of the text around a copy, and perhaps an ellipsis. A list repeats this for each copy.
pub type Context = Text where it.char_count() <= context_characters + 1

pub fn is_one_line(text: Str, max_characters: Int) -> Bool {
  not text.is_blank() and not text.has_controls() and text.char_count() <= max_characters
}

// Pasted text often has characters that a screen doesn't show, such as soft hyphens and direction
// marks.
pub fn is_visible(char: Char) -> Bool { not unicode.is_default_ignorable(char) }

pub const narrow_no_break_space = '\u{202f}'
const thin_space = '\u{2009}'

// Only these two can be between a number's thousands, since phone numbers use the wider spaces.
pub fn is_narrow_space(char: Char) -> Bool { char == narrow_no_break_space or char == thin_space }

// Removes the spaces that a screen wouldn't show: those at the ends, and all but one of a run.
pub fn tidy(name: Str) -> Text { unicode.words(name).join(" ") }

// Two names are the same if they have the same key.
pub fn visible_key(name: Str) -> Text {
  var seen = ""
  for char in name.chars {
    is_unprinted = unicode.category(char) == :control and not char.is_space()
    if is_visible(char) and not is_unprinted { seen.push_char(char) }
  }

  name_key(seen)
}

// What a fact is looked up by. It keeps invisible characters, since two saved names may differ only
// in those, and the store wouldn't open if they shared a key.
pub fn name_key(name: Str) -> Text { unicode.name_key(tidy(name)) }
