// Reads phone numbers and prices, however they're written. README.md gives their forms.
import unicode
import ./texts { is_visible }
import ./words

pub type Kind = text | phone | price

// A phone number is its digits, after its + if it has one.
pub type Number = phone(List<Char>) | price(Price)

// `cents` has the digits of the whole amount in cents, and at least three of them.
pub data Price { sign: Char, is_sign_first: Bool, cents: List<Char> }

// A loose form is only a copy where text would find it. That's a phone number that's all in one
// pair of brackets, or a price with a dash by its sign or with other gaps between its thousands.
pub data Reading { number: Number, is_loose: Bool }

// This is none if the value doesn't fit the kind, and so is matched as text.
pub fn Kind.number_in(self, value: Str) -> Number? {
  if self == :text { return none }
  Reading { number, is_loose } = try read(value.char_list())
  match (self, number) {
    (:phone, :phone(_)) => number
    (:price, :price(_)) if not is_loose => number
    else => none
  }
}

// All of the text has to be one number.
pub fn read(chars: [Char]) -> Reading? {
  seen = as_seen(chars)
  from = try seen.find_where(char => not is_space(char))
  to = try seen.find_last_where(char => not is_space(char))
  phone_in(seen[from..=to]) else price_in(seen[from..=to])
}

fn phone_in(seen: [Char]) -> Reading? {
  signs = seen.filter(char => not is_grouping(char))
  digits = signs.strip_prefix(['+']) else signs
  fits = 7 <= digits.size <= 15
    and digits.all(char => is_digit(char))
    and seen[0] is '0'..='9' | '+' | '('
    and seen[seen.size - 1] is '0'..='9' | ')'
    and not seen.has(',')
    and are_brackets_paired(seen)

  if not fits { return none }
  Reading { number: :phone(signs), is_loose: seen[0] == '(' and seen.find(')') == seen.size - 1 }
}

// Each pair holds a digit, and no other pair.
fn are_brackets_paired(seen: [Char]) -> Bool {
  var is_open = false, has_digit = false
  for char in seen {
    match char {
      '(' if is_open => return false
      '(' => (is_open, has_digit) = (true, false)
      ')' if is_open and has_digit => is_open = false
      ')' => return false
      else => has_digit = has_digit or is_digit(char)
    }
  }

  not is_open
}

fn price_in(seen: [Char]) -> Reading? {
  from = try seen.find_where(char => is_digit(char) or char == '.')
  to = 1 + try seen.find_last_where(char => is_digit(char))
  if from >= to { return none }
  (before, amount, after) = (seen[..from], seen[from..to], seen[to..])
  (sign, gap) = match (before, after) {
    ([sign, ..], []) if before.last() != '-' => (sign, before[1..])
    ([], [.., sign]) => (sign, after[..after.size - 1])
    else => return none
  }

  if not is_currency(sign) or not gap.all(char => is_space(char) or char == '-') { return none }
  has_cents = amount is [.., '.' | ',', '0'..='9', _]
  whole = if has_cents { amount[..amount.size - 3] } else { amount }
  has_loose_gaps = try check_thousands(whole)
  var cents = amount.filter(char => is_digit(char))
  if not has_cents { cents.extend(['0', '0']) }
  if cents.size == 2 { cents.insert(0, '0') }
  Reading {
    number: :price(Price { sign, is_sign_first: from > 0, cents }),
    is_loose: has_loose_gaps or gap.has('-'),
  }
}

// Returns whether any gap is more than a comma or a narrow space, or none if it isn't an amount.
fn check_thousands(whole: [Char]) -> Bool? {
  if not whole.all(char => is_digit(char) or is_space(char) or char == ',') { return none }
  groups = whole.split_where(char => not is_digit(char)).filter(group => not group.is_empty())
  [first, ..] = groups else return false

  // 0,655 isn't 655.
  if first[0] == '0' and whole.size > 1 { return none }
  if groups.size > 1 and (first.size > 3 or groups[1..].any(it => it.size != 3)) { return none }
  whole.has(' ') or whole.count(char => not is_digit(char)) >= groups.size
}

// ## Characters

// The visible characters, with one of each sort of digit, dash, point and space.
fn as_seen(chars: [Char]) -> List<Char> {
  chars.filter(char => is_visible(char)).map(char => simple(char))
}

const narrow_space = '\u{202f}'

fn simple(char: Char) -> Char {
  if is_digit(char) { return char }
  if unicode.digit_value(char) is some(value) { return Char(u8(value) + '0') }
  if char is '\u{202f}' | '\u{2009}' { return narrow_space }
  if char.is_space() { ' ' } else { words.plain(char) }
}

// These three take what `simple` gives.
fn is_digit(char: Char) -> Bool { char is '0'..='9' }
fn is_space(char: Char) -> Bool { char == ' ' or char == narrow_space }
fn is_grouping(char: Char) -> Bool { is_space(char) or char is '.' | ',' | '-' | '(' | ')' }

fn is_currency(char: Char) -> Bool { unicode.category(char) is :currency_symbol }
