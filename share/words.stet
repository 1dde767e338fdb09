// Splits text into whole words, whole numbers and single signs. The finder only ever compares
// these, which is why it can't find 25 inside 250.
import unicode
import ./texts { is_narrow_space, is_visible }

// `start` and `end` count characters. Words that count as the same have the same `key`.
pub data Word {
  start: Size,
  end: Size,
  key: Text,
  before: Tie,
  after: Tie,
  is_at_sign: Bool,
  is_in_mailbox: Bool,  // What follows it runs up to an email address's @.
}

// What a word may be part of, going by the sign or space on one side of it. Such words aren't
// joined into one, since example.com has to be found in help@example.com, and 1 250 with any kind
// of space.
pub type Tie = loose | number | address

// Whether the words from `first` to `last` are only part of a number or of an email address.
pub fn is_fragment(line: [Word], first: Int, last: Int) -> Bool {
  require 0 <= first <= last < line.size

  ties = [line[first].before, line[last].after]
  if ties.has(:number) { return true }
  (runs_on, is_in_mailbox) = (ties.has(:address), line[last].is_in_mailbox)
  if not runs_on and not is_in_mailbox { return false }
  has_at_sign = any i in first..=last { line[i].is_at_sign }
  if has_at_sign { runs_on } else { is_in_mailbox }
}

// Invisible characters are passed over, so they neither end a word nor change it.
pub fn split(chars: [Char]) -> List<Word> {
  claim every word in result {
    word.start < word.end <= chars.size and is_edge(chars, word.start) and is_edge(chars, word.end)
  }

  claim every later, word in result {
    every earlier in 0..later { result[earlier].end <= word.start }
  }

  // They're just the words of the text that a reader sees, each in its place.
  spec as_seen = split_visible(visible(chars))
  claim result.size == as_seen.size and every i, word in result {
    word.key == as_seen[i].key
      and (word.before, word.after) == (as_seen[i].before, as_seen[i].after)
      and (word.is_at_sign, word.is_in_mailbox) == (as_seen[i].is_at_sign, as_seen[i].is_in_mailbox)
      and visible(chars[..word.start]).size == as_seen[i].start
      and visible(chars[..word.end]).size == as_seen[i].end
  }

  claim every word in result { word.is_at_sign == (chars[word.start] == '@') }

  places = visible_places(chars)
  split_visible(chars.filter(char => is_visible(char)))
    .map(word => Word { ..word, start: places[word.start], end: places[word.end - 1] + 1 })
}

// How many words `split` would give.
pub fn count(chars: [Char]) -> Int {
  seen = chars.filter(char => is_visible(char))
  var total = 0
  for at, char in seen {
    if not char.is_space() and not is_joined(seen, at) { total += 1 }
  }

  total
}

fn visible_places(chars: [Char]) -> List<Size> {
  claim result.size == visible(chars).size
  claim every i, at in result {
    at < chars.size and visible(chars[..at]).size == i and visible(chars[..at + 1]).size == i + 1
  }

  claim every i, at in result { chars[at] == visible(chars)[i] }
  claim every later, at in result {
    every earlier in 0..later { result[earlier] < at }
  }

  var places = List<Size>()
  for at, char in chars {
    if is_visible(char) { places.push(at) }
  }

  places
}

fn split_visible(chars: [Char]) -> List<Word> {
  claim every word in result {
    word.start < word.end <= chars.size
      and is_break(chars, word.start)
      and is_break(chars, word.end)
  }

  claim every word in result { word.key == key_of(chars[word.start..word.end]) }
  claim every word in result {
    word.before.is_across(chars, word.start - 1, -1) and word.after.is_across(chars, word.end, 1)
  }

  claim every later, word in result {
    every earlier in 0..later { result[earlier].end <= word.start }
  }

  // No word runs on past a space.
  claim every word in result {
    every at in word.start..word.end { not chars[at].is_space() }
  }

  claim every word in result {
    every at in word.start..word.end {
      if chars[at] == '@' { at == word.start }
    }
  }

  claim every word in result {
    word.is_at_sign == (chars[word.start] == '@')
      and word.is_in_mailbox == leads_to_at_sign(chars, word.end)
  }

  // Only spaces are left out.
  claim every at, char in chars {
    char.is_space() or any word in result { word.start <= at < word.end }
  }

  mailboxes = mailbox_places(chars)
  var words = List<Word>(), start = 0
  for end in 1..chars.size + 1 {
    invariant every at in 0..start {
      chars[at].is_space() or any word in words { word.start <= at < word.end }
    }

    invariant start == end - 1
      or (end <= chars.size
        and every at in start..end { not chars[at].is_space() and chars[at] != '@' })

    if is_joined(chars, end) { continue }
    if not chars[start].is_space() {
      words.push(Word {
        start,
        end,
        key: key_of(chars[start..end]),
        before: tie_across(chars, start - 1, -1),
        after: tie_across(chars, end, 1),
        is_at_sign: chars[start] == '@',
        is_in_mailbox: mailboxes[end],
      })
    }

    start = end
  }

  words
}

// Whether the text from each place on is the rest of an email address, from its @ or before. An @
// is an address's if a letter or digit comes straight after it.
fn mailbox_places(chars: [Char]) -> List<Bool> {
  claim result.size == chars.size + 1
  claim every at, is_in_mailbox in result { is_in_mailbox == leads_to_at_sign(chars, at) }

  var places = List.filled(chars.size + 1, false)
  for at, char in reverse chars {
    places[at] = if char == '@' {
      unicode.is_word_char(char_at(chars, at + 1))
    } else {
      places[at + 1] and (char is '.' | '+' | '-' | '_' or unicode.is_word_char(char))
    }
  }

  places
}

// What the claims promise about the place before `chars[at]`, in the text as a reader sees it.
pub spec fn is_edge(chars: [Char], at: Int) -> Bool {
  0 <= at <= chars.size and is_break(visible(chars), visible(chars[..at]).size)
}

spec fn visible(chars: [Char]) -> [Char] { chars.filter(char => is_visible(char)) }

// It isn't between two of the English letters or digits, as in 250, or beside the point or comma in
// a number such as 25.50 or 1,025.
spec fn is_break(chars: [Char], at: Int) -> Bool {
  not (is_alphanumeric(chars.get(at - 1)) and is_alphanumeric(chars.get(at)))
    and not is_decimal_mark(chars, at)
    and not is_decimal_mark(chars, at - 1)
}

spec fn is_alphanumeric(char: Char?) -> Bool { char is some('0'..='9' | 'a'..='z' | 'A'..='Z') }

spec fn is_decimal_mark(chars: [Char], at: Int) -> Bool {
  chars.get(at - 1) is some('0'..='9')
    and chars.get(at) is some('.' | ',')
    and chars.get(at + 1) is some('0'..='9')
}

// `direction` is -1 for the sign before a word, and 1 for the sign after it.
fn tie_across(chars: [Char], sign: Int, direction: Int) -> Tie {
  claim result.is_across(chars, sign, direction)

  char = char_at(chars, sign)
  match char {
    '.' | '+' | '-' if unicode.is_word_char(char_at(chars, sign + direction)) => :address
    _ if is_narrow_space(char) and is_between_thousands(chars, sign) => :number
    else => :loose
  }
}

fn is_between_thousands(chars: [Char], space: Int) -> Bool {
  [-1, 1, 2, 3].all(offset => is_digit(char_at(chars, space + offset)))
    and not is_digit(char_at(chars, space + 4))
}

// Whether the characters on both sides of the place before `chars[at]` are in one word.
fn is_joined(chars: [Char], at: Int) -> Bool {
  claim if result {
    0 < at < chars.size
      and not chars[at - 1].is_space()
      and not chars[at].is_space()
      and chars[at - 1] != '@'
      and chars[at] != '@'
  } else {
    is_break(chars, at)
  }

  0 < at < chars.size and is_in_word(chars, at - 1) and is_in_word(chars, at)
}

// A number can have signs in it, as 25.50, $.25, 1,025, 10:25 and -25 do.
fn is_in_word(chars: [Char], at: Size) -> Bool {
  (before, after) = (char_at(chars, at - 1), char_at(chars, at + 1))
  match plain(char_at(chars, at)) {
    '.' => is_digit(after)
      and (is_digit(before) or plain(before) == '-' or may_begin_number(chars, at))
    ',' | ':' => is_digit(before) and is_digit(after)
    '-' => is_minus(chars, at)
    '\'' => makes_words(before) and makes_words(after) and not is_possessive(chars, at)
    else => makes_words(char_at(chars, at))
  }
}

// "Ann's" has the name Ann in it, though "O'Neil" doesn't have Neil.
fn is_possessive(chars: [Char], apostrophe: Size) -> Bool {
  char_at(chars, apostrophe + 1) is 's' | 'S' and not makes_words(char_at(chars, apostrophe + 2))
}

fn is_minus(chars: [Char], dash: Size) -> Bool {
  first_digit = if plain(char_at(chars, dash + 1)) == '.' { dash + 2 } else { dash + 1 }
  is_digit(char_at(chars, first_digit))
    and may_begin_number(chars, dash)
    and not follows_price(chars, dash)
}

// Whether a dash or a point here leads into a number, and doesn't just come after something else.
fn may_begin_number(chars: [Char], at: Size) -> Bool {
  before = char_at(chars, at - 1)

  // Languages differ on which quotes open and which close, so that's told by what a quote follows.
  opener = if is_quote(before) { char_at(chars, at - 2) } else { before }
  opener.is_space()
    or unicode.category(opener) is :open_punctuation | :currency_symbol | :math_symbol
}

fn is_quote(char: Char) -> Bool {
  char is '"' | '\'' or unicode.category(char) is :initial_punctuation | :final_punctuation
}

// The dash in 20€-25€, or in 20 €-25 €, makes a range.
fn follows_price(chars: [Char], at: Size) -> Bool {
  last_digit = if char_at(chars, at - 2).is_space() { at - 3 } else { at - 2 }
  unicode.category(char_at(chars, at - 1)) is :currency_symbol
    and is_digit(char_at(chars, last_digit))
}

fn is_digit(char: Char) -> Bool { char is '0'..='9' or unicode.is_digit(char) }

// A letter or a digit, and also an underscore or a fraction, so that 25 isn't in room_25 or 25½.
fn makes_words(char: Char) -> Bool {
  char is '0'..='9' | 'a'..='z' | 'A'..='Z' | '_' | '¼'..='¾' | '⅐'..='⅞'
    or unicode.is_word_char(char)
}

// Beyond its ends, a text is taken to be blank.
fn char_at(chars: [Char], at: Int) -> Char { chars.get(at) else ' ' }

fn key_of(chars: [Char]) -> Text {
  // So two different numbers never count as the same.
  claim if chars.all(char => char is '0'..='9' | '.' | ',') {
    result.bytes == chars.map(char => u8.wrap(u32(char)))
  }

  var key = ""
  for done, char in chars {
    invariant if chars.all(it => it is '0'..='9' | '.' | ',') {
      key.bytes == chars[..done].map(it => u8.wrap(u32(it)))
    }

    key.push_char(plain(char))
  }

  unicode.nfc(unicode.fold_full(key))
}

// Text that's pasted from a word processor has its dashes and quotes in place of a keyboard's.
// Arabic and full-width digits have their own decimal points, and Arabic its own mark for
// thousands.
pub table plain(char: Char) -> Char {
  '\u{2010}'..='\u{2014}' or '\u{2212}' => '-'
  '‘' or '’'                            => '\''
  '“' or '”'                            => '"'
  '\u{66b}' or '．'                     => '.'
  '\u{66c}'                             => ','
  else                                  => char
}

// ## What the claims mean by part of a longer number or address

// Whether the text from `start` to `end` is cut from something longer, even if it's whole words.
pub spec fn is_part_of_more(chars: [Char], start: Int, end: Int) -> Bool {
  opaque

  is_part_of_number(chars, start, end)
    or is_part_of_address(chars, start, end)
    or is_part_of_mailbox(chars, start, end)
}

// It begins or ends at a narrow space between a number's thousands.
spec fn is_part_of_number(chars: [Char], start: Int, end: Int) -> Bool {
  0 <= start <= end <= chars.size
    and (is_space_in_number(visible(chars), visible(chars[..start]).size - 1)
      or is_space_in_number(visible(chars), visible(chars[..end]).size))
}

spec fn is_space_in_number(chars: [Char], at: Int) -> Bool {
  opaque

  has_digit_at(chars, at - 1)
    and chars.get(at) is some('\u{202f}' | '\u{2009}')
    and not has_digit_at(chars, at + 4)
    and every place in at + 1..=at + 3 { has_digit_at(chars, place) }
}

spec fn has_digit_at(chars: [Char], at: Int) -> Bool {
  chars.get(at) is some(char) and (char is '0'..='9' or unicode.is_digit(char))
}

// It has an @ and runs on, as help@example.com does in it.help@example.com.
spec fn is_part_of_address(chars: [Char], start: Int, end: Int) -> Bool {
  runs_on(chars, start, end) and chars[start..end].has('@')
}

// It has no @, and comes before an address's, as priya does in priya.nair@example.com.
spec fn is_part_of_mailbox(chars: [Char], start: Int, end: Int) -> Bool {
  0 <= start <= end <= chars.size
    and not chars[start..end].has('@')
    and leads_to_at_sign(visible(chars), visible(chars[..end]).size)
}

spec fn leads_to_at_sign(chars: [Char], from: Int) -> Bool {
  opaque

  from >= 0 and any sign in from..chars.size - 1 {
    chars[sign] == '@' and unicode.is_word_char(chars[sign + 1]) and every at in from..sign {
      chars[at] is '.' | '+' | '-' | '_' or unicode.is_word_char(chars[at])
    }
  }
}

spec fn runs_on(chars: [Char], start: Int, end: Int) -> Bool {
  0 <= start <= end <= chars.size
    and (leads_on(visible(chars), visible(chars[..start]).size - 1, -1)
      or leads_on(visible(chars), visible(chars[..end]).size, 1))
}

spec fn leads_on(chars: [Char], sign: Int, direction: Int) -> Bool {
  chars.get(sign) is some('.' | '+' | '-')
    and chars.get(sign + direction) is some(beyond)
    and unicode.is_word_char(beyond)
}

spec fn Tie.is_across(self, chars: [Char], sign: Int, direction: Int) -> Bool {
  (self == :number) == is_space_in_number(chars, sign)
    and (self == :address) == leads_on(chars, sign, direction)
}

pub proof fn parts_are_fragments(chars: [Char], first: Int, last: Int) {
  spec line = split(chars)

  require 0 <= first <= last < line.size

  spec start = line[first].start
  spec end = line[last].end
  claim if is_part_of_more(chars, start, end) { is_fragment(line, first, last) }

  // Nothing else is taken for one, or the finder would miss a copy.
  claim if is_fragment(line, first, last) { is_part_of_more(chars, start, end) }

  if chars[start..end].find('@') is some(offset) {
    at_sign_is_a_word(chars, first, last, start + offset)
  }
}

proof fn at_sign_is_a_word(chars: [Char], first: Int, last: Int, at: Int) {
  spec line = split(chars)

  require 0 <= first <= last < line.size
    and line[first].start <= at < line[last].end
    and chars[at] == '@'

  claim any i in first..=last { line[i].is_at_sign }

  (seen, place) = (visible(chars), visible(chars[..at]).size)
  prove chars == chars[..at] + ['@'] + chars[at + 1..]
  prove seen.get(place) == '@'
  prove chars[..line[last].end] == chars[..at] + ['@'] + chars[at + 1..line[last].end]
  prove visible(chars[..line[first].start]).size <= place < visible(chars[..line[last].end]).size
}
