// How much of the text around a copy the finder quotes.
import unicode
import ../share/texts { context_characters, is_narrow_space }

// How many characters to quote from the start of a text. It's cut between words if that leaves any.
pub fn size_of_opening(chars: [Char]) -> Int {
  claim 0 <= result <= min(chars.size, context_characters)

  if chars.size <= context_characters { return chars.size }
  room = chars[..=context_characters]
  first_word = room.find_where(char => unicode.is_word_char(char)) else return context_characters
  rest = room[first_word..]
  cut = rest.find_last_where(char => is_plain_space(char))
    else rest.find_last_where(char => not unicode.is_word_char(char))
    else return context_characters

  first_word + cut
}

pub fn opening(text: Str) -> Text {
  text.first_chars(size_of_opening(text.first_chars(context_characters + 1).char_list()))
}

pub fn size_of_ending(chars: [Char]) -> Int {
  claim 0 <= result <= min(chars.size, context_characters)

  size_of_opening(chars.last_items(context_characters + 1).reversed())
}

// A narrow space may be inside a number.
fn is_plain_space(char: Char) -> Bool { char.is_space() and not is_narrow_space(char) }
