// Reads phone numbers and prices, however they're written. README.md gives their forms.
import unicode
import ./texts { is_narrow_space, is_visible, narrow_no_break_space }
import ./words { Word }

pub type Kind = text | phone | price

// A phone number is its digits, after its + if it has one.
pub type Number = phone(List<Char>) | price(Price)

// `cents` has the digits of the whole amount in cents, and at least three of them.
pub data Price { sign: Char, is_sign_first: Bool, cents: List<Char> }

// A loose form is only a copy where text would find it. That's a phone number that's all in one
// pair of brackets, or a price with a dash by its sign or with other gaps between its thousands.
pub data Reading { number: Number, is_loose: Bool }

// This is none if the value doesn't fit the kind, and so is matched as text.
pub fn Kind.number_in(self, value: Str) -> Number? {
  if self == :text { return none }
  Reading { number, is_loose } = try read(trimmed(value))
  match (self, number) {
    (:phone, :phone(_)) => number
    (:price, :price(_)) if not is_loose => number
    else => none
  }
}

pub fn Kind.is_matched_as_text(self, value: Str) -> Bool { @number_in(value) is none }

fn trimmed(value: Str) -> List<Char> {
  unicode.trim_where(value, char => char.is_space() or not is_visible(char)).char_list()
}

// All of the text has to be one number.
pub fn read(chars: [Char]) -> Reading? {
  claim if result is some(reading) { reading.number.is_said_by(as_seen(chars)) }
  claim if result is some(reading) { reading.number.has_outline(outline_of(chars)) }

  seen = as_seen(chars)
  phone_in(seen) else price_in(seen)
}

fn phone_in(seen: [Char]) -> Reading? {
  claim if result is some(reading) {
    reading.number.is_said_by(seen)
      and reading.number == :phone(seen.filter(char => not is_grouping(char)))
  }

  signs = seen.filter(char => not is_grouping(char))
  digits = signs.strip_prefix(['+']) else signs
  fits = 7 <= digits.size <= 15
    and digits.all(char => is_digit(char))
    and seen[0] is '0'..='9' | '+' | '('
    and seen[seen.size - 1] is '0'..='9' | ')'
    and not seen.has(',')
    and are_brackets_paired(seen)

  if not fits { return none }
  Reading { number: :phone(signs), is_loose: seen[0] == '(' and seen.find(')') == seen.size - 1 }
}

// Each pair holds a digit, and no other pair.
fn are_brackets_paired(seen: [Char]) -> Bool {
  claim if result { has_whole_pairs(seen) }

  var is_open = false, has_digit = false
  for done, char in seen {
    invariant open_brackets(seen[..done]) == if is_open { 1 } else { 0 }
    invariant every end in 0..=done { open_brackets(seen[..end]) >= 0 }

    match char {
      '(' if is_open => return false
      '(' => (is_open, has_digit) = (true, false)
      ')' if is_open and has_digit => is_open = false
      ')' => return false
      else => has_digit = has_digit or is_digit(char)
    }
  }

  not is_open
}

fn price_in(seen: [Char]) -> Reading? {
  claim if result is some(reading) { reading.number.is_said_by(seen) }
  claim if result is some(reading) {
    reading.number.has_outline(seen.filter(char => not is_grouping(char)))
  }

  from = try seen.find_where(char => is_digit(char) or char == '.')
  to = 1 + try seen.find_last_where(char => is_digit(char))
  if from >= to { return none }
  (before, amount, after) = (seen[..from], seen[from..to], seen[to..])
  (sign, gap) = match (before, after) {
    ([sign, ..], []) if before.last() != '-' => (sign, before[1..])
    ([], [.., sign]) => (sign, after[..after.size - 1])
    else => return none
  }

  if not is_currency(sign) or not gap.all(char => is_space(char) or char == '-') { return none }
  (cents, has_loose_gaps) = try amount_in(amount)
  proof amount_is_all_that_counts(before, amount, after)
  proof sign_is_all_that_is_left(seen, sign, gap, amount, from > 0)
  Reading {
    number: :price(Price { sign, is_sign_first: from > 0, cents }),
    is_loose: has_loose_gaps or gap.has('-'),
  }
}

// Returns the digits of the amount in cents, and whether its thousands are loosely grouped.
fn amount_in(amount: [Char]) -> (List<Char>, Bool)? {
  proved require amount.last() is some('0'..='9')

  spec digits = amount.filter(char => is_digit(char))
  claim if result is some((cents, _)) {
    value_of(cents) == in_cents(amount)
      and (cents == digits or cents == digits + ['0', '0'] or cents == ['0'] + digits)
      and amount.all(char => is_digit(char) or is_grouping(char))
  }

  has_cents = amount is [.., '.' | ',', '0'..='9', _]
  has_loose_gaps = try check_thousands(if has_cents { amount[..amount.size - 3] } else { amount })
  written = amount.filter(char => is_digit(char))
  cents = if not has_cents {
    written + ['0', '0']
  } else if written.size == 2 {
    ['0'] + written
  } else {
    written
  }

  proof zeros_in_cents(digits)
  (cents, has_loose_gaps)
}

// Returns whether any gap is more than a comma or a narrow space, or none if it isn't an amount.
fn check_thousands(whole: [Char]) -> Bool? {
  claim if result is not none { whole.all(char => is_digit(char) or is_grouping(char)) }

  if not whole.all(char => is_digit(char) or is_space(char) or char == ',') { return none }
  groups = whole.split_where(char => not is_digit(char)).filter(group => not group.is_empty())
  [first, ..] = groups else return false

  // 0,655 isn't 655.
  if first[0] == '0' and whole.size > 1 { return none }
  if groups.size > 1 and (first.size > 3 or groups[1..].any(it => it.size != 3)) { return none }
  whole.has(' ') or whole.count(char => not is_digit(char)) >= groups.size
}

// ## A number in a line

// A point only begins a number if it's in the word, as it is in .50 and isn't in No.50.
pub fn may_begin(chars: [Char], word: Word) -> Bool {
  first = simple(chars[word.start])
  first is '0'..='9' | '+' | '(' or is_currency(first) or (first == '.' and word.key != ".")
}

pub fn may_end(chars: [Char], word: Word) -> Bool {
  last = simple(chars[word.end - 1])
  last is '0'..='9' | ')' or is_currency(last)
}

// What's left of a text without the spaces and signs that may group digits.
pub fn outline(chars: [Char]) -> List<Char> { as_seen(chars).filter(char => not is_grouping(char)) }

// However it's written, it has one of these. A price can leave out its cents, or the 0 before them.
pub fn Number.outlines(self) -> List<List<Char>> {
  claim every outline: List<Char> {
    if @has_outline(outline) { result.has(outline) }
  }

  match self {
    :phone(signs) => [signs]
    :price(price) => {
      var amounts: List<List<Char>> = [price.cents]
      if price.cents.strip_suffix(['0', '0']) is some(whole) { amounts.push(whole) }
      if price.cents.strip_prefix(['0']) is some(cents) { amounts.push(cents) }
      amounts.map(it => if price.is_sign_first { [price.sign] + it } else { it + [price.sign] })
    }
  }
}

// Whether this number, written from `start` to `end`, isn't part of another that's beside it.
pub fn Number.stands_alone(self, chars: [Char], start: Size, end: Size) -> Bool {
  (before, after) = (chars[..start], chars[end..])
  match self {
    :phone(_) => last_two(before) is not (_, '+') | ('0'..='9', '.' | '-')
      and first_two(after) is not ('.' | '-', '0'..='9')
      and not ends_with_area_code(before)
    :price(price) => {
      // A dash by the sign may make a range, as in 20 €-25 €, so what's past a space counts too.
      has_dash = as_seen(chars[start..end]).has('-')
      previous = simple(before.last_where(char => is_neighbor(char, has_dash)) else ' ')
      next = simple(after.first_where(char => is_neighbor(char, has_dash)) else ' ')
      (by_sign, by_amount) = if price.is_sign_first { (previous, next) } else { (next, previous) }
      not is_digit(by_sign) and not is_currency(by_amount)
    }
  }
}

fn is_neighbor(char: Char, skips_spaces: Bool) -> Bool {
  is_visible(char) and not (skips_spaces and char.is_space())
}

// Beyond its ends, a text is taken to be blank.
fn first_two(chars: [Char]) -> (Char, Char) {
  at = chars.find_where(char => is_visible(char)) else return (' ', ' ')
  (simple(chars[at]), simple(chars[at + 1..].first_where(char => is_visible(char)) else ' '))
}

fn last_two(chars: [Char]) -> (Char, Char) {
  at = chars.find_last_where(char => is_visible(char)) else return (' ', ' ')
  (simple(chars[..at].last_where(char => is_visible(char)) else ' '), simple(chars[at]))
}

// That's two or more digits in brackets, and then only a dot, or any spaces and dashes.
fn ends_with_area_code(chars: [Char]) -> Bool {
  close = find_last_but(chars, char => char is '.' | '-') else return false
  if chars[close] != ')' { return false }
  open =
    find_last_but(chars[..close], char => char is '0'..='9' | '+' | '.' | '-') else return false
  gap = as_seen(chars[close + 1..])
  chars[open] == '('
    and as_seen(chars[open..close]).count(char => is_digit(char)) >= 2
    and (gap.size == 1 or not gap.has('.'))
}

// Where the last character is that's neither a space nor one of those to skip.
fn find_last_but(chars: [Char], is_skipped: fn(Char) -> Bool) -> Int? {
  chars.find_last_where(char => is_neighbor(char, true) and not is_skipped(simple(char)))
}

// ## Characters

// The visible characters, with one of each sort of digit, dash, point and space.
fn as_seen(chars: [Char]) -> List<Char> {
  chars.filter(char => is_visible(char)).map(char => simple(char))
}

fn simple(char: Char) -> Char {
  if is_digit(char) { return char }
  if unicode.digit_value(char) is some(value) { return Char(u8(value) + '0') }
  if is_narrow_space(char) { return narrow_no_break_space }
  if char.is_space() { ' ' } else { words.plain(char) }
}

// These four take what `simple` gives.
fn is_digit(char: Char) -> Bool { char is '0'..='9' }
fn is_space(char: Char) -> Bool { char == ' ' or char == narrow_no_break_space }
fn is_grouping(char: Char) -> Bool { is_space(char) or char is '.' | ',' | '-' | '(' | ')' }

fn is_currency(char: Char) -> Bool {
  not is_digit(char) and not is_grouping(char) and unicode.category(char) is :currency_symbol
}

// ## What the claims mean by the same number

// A phone number has just the same digits and plus, and a price the same amount, and the same sign
// on the same side.
pub spec fn is_same_number(kind: Kind, copy_chars: [Char], value: Str) -> Bool {
  (a, b) = (as_seen(copy_chars), as_seen(trimmed(value)))
  match kind {
    :text => false
    :phone => dialed(a) == dialed(b) and has_whole_pairs(a)
    :price => in_cents(a) == in_cents(b)
      and a.filter(char => is_currency(char)) == b.filter(char => is_currency(char))
      and begins_with_sign(a) == begins_with_sign(b)
  }
}

pub proof fn read_alike(kind: Kind, chars: [Char], value: Str) {
  require read(chars) is some(reading) and kind.number_in(value) == reading.number
  claim is_same_number(kind, chars, value)
}

spec fn Number.is_said_by(self, seen: [Char]) -> Bool {
  match self {
    :phone(signs) => signs == dialed(seen) and has_whole_pairs(seen)
    :price(price) => value_of(price.cents) == in_cents(seen)
      and seen.filter(char => is_currency(char)) == [price.sign]
      and price.is_sign_first == begins_with_sign(seen)
  }
}

spec fn dialed(seen: [Char]) -> [Char] { seen.filter(char => char is '0'..='9' | '+') }

spec fn has_whole_pairs(seen: [Char]) -> Bool {
  open_brackets(seen) == 0 and every end in 0..=seen.size { open_brackets(seen[..end]) >= 0 }
}

spec fn open_brackets(seen: [Char]) -> Int {
  seen.count(char => char == '(') - seen.count(char => char == ')')
}

spec fn begins_with_sign(seen: [Char]) -> Bool { seen.first() is some(char) and is_currency(char) }

spec fn in_cents(seen: [Char]) -> Int {
  amount = value_of(seen.filter(char => char is '0'..='9'))
  if any at in 0..seen.size { marks_cents(seen, at) } { amount } else { 100 * amount }
}

// It's a point or a comma before the last two digits.
spec fn marks_cents(seen: [Char], at: Int) -> Bool {
  seen.get(at) is some('.' | ',')
    and at + 2 < seen.size
    and every later in at + 1..seen.size { (seen[later] is '0'..='9') == (later <= at + 2) }
}

spec fn value_of(digits: [Char]) -> Int {
  last = digits.last() else return 0
  10 * value_of(digits[..digits.size - 1]) + Int(u32(last)) - Int(u32('0'))
}

proof fn zeros_in_cents(digits: [Char]) {
  claim value_of(digits + ['0', '0']) == 100 * value_of(digits)
  claim value_of(['0'] + digits) == value_of(digits)

  if digits.size > 0 { zeros_in_cents(digits[..digits.size - 1]) }
}

proof fn amount_is_all_that_counts(before: [Char], amount: [Char], after: [Char]) {
  require not before.any(char => is_digit(char) or char is '.' | ',')
    and not after.any(char => is_digit(char))
  claim in_cents(before + amount + after) == in_cents(amount)

  seen = before + amount + after
  prove seen.filter(char => char is '0'..='9') == amount.filter(char => char is '0'..='9')
  prove every at in 0..amount.size {
    marks_cents(amount, at) == marks_cents(seen, before.size + at)
  }

  prove every at in 0..seen.size {
    if marks_cents(seen, at) { marks_cents(amount, at - before.size) }
  }
}

proof fn sign_is_all_that_is_left(
  seen: [Char],
  sign: Char,
  gap: [Char],
  amount: [Char],
  is_first: Bool,
) {
  require seen == if is_first { [sign] + gap + amount } else { amount + gap + [sign] }
  require is_currency(sign) and gap.all(char => is_grouping(char))
  require amount.all(char => is_digit(char) or is_grouping(char))

  spec digits = amount.filter(char => is_digit(char))
  claim seen.filter(char => is_currency(char)) == [sign]
  claim seen.filter(char => not is_grouping(char))
    == if is_first { [sign] + digits } else { digits + [sign] }

  prove amount.filter(char => not is_grouping(char)) == digits
  prove gap.filter(char => not is_grouping(char)).is_empty()
  prove amount.filter(char => is_currency(char)).is_empty()
  prove gap.filter(char => is_currency(char)).is_empty()
}

pub spec fn outline_of(chars: [Char]) -> [Char] {
  chars
    .filter(char => is_visible(char))
    .map(char => simple(char))
    .filter(char => not is_grouping(char))
}

pub spec fn Number.has_outline(self, outline: [Char]) -> Bool {
  match self {
    :phone(signs) => outline == signs
    :price(price) => {
      if outline.is_empty() { return false }
      digits = if price.is_sign_first { outline[1..] } else { outline[..outline.size - 1] }
      outline == (if price.is_sign_first { [price.sign] + digits } else { digits + [price.sign] })
        and (price.cents == digits
          or price.cents == digits + ['0', '0']
          or price.cents == ['0'] + digits)
    }
  }
}
