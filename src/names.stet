// What a player may be called.
import unicode

const max_name_size = 20

// A name is printed as it was typed, on the partner's terminal.
pub type Name = Text where is_name(it)

fn is_name(text: Str) -> Bool {
  chars = text.char_list()
  chars.size <= max_name_size and is_word(chars) and is_visible(chars)
}

// A joiner is an apostrophe or a hyphen.
type Kind = letter | mark | joiner | other

fn kind_of(c: Char) -> Kind {
  if unicode.is_letter(c) { return :letter }
  if unicode.category(c) is :nonspacing_mark | :spacing_mark | :enclosing_mark { return :mark }
  if c is '\'' | '’' | '-' { :joiner } else { :other }
}

fn is_word(chars: [Char]) -> Bool {
  var needs_letter = true  // at the start, and after a joiner
  for c in chars {
    kind = kind_of(c)
    if kind is :other or (needs_letter and kind is not :letter) { return false }
    needs_letter = kind is :joiner
  }

  not needs_letter
}

fn is_visible(chars: [Char]) -> Bool {
  chars.all(c => not unicode.is_default_ignorable(c))
    and chars.any(c => unicode.is_letter(c) and not is_blank_hieroglyph(c))
}

// These letters are drawn as empty space, though they aren't default ignorable.
fn is_blank_hieroglyph(c: Char) -> Bool { c is '\u{13441}' | '\u{13442}' }

// Whether two names differ only in capitals, in how an accent is encoded, or in their apostrophes.
// Either may be a saved name that would now be refused.
pub fn are_same(a: Str, b: Str) -> Bool { key(a) == key(b) or turkish_key(a) == turkish_key(b) }

// The apostrophes are replaced last, since the key of ŉ has a ʼ (U+02BC) in it.
fn key(name: Str) -> Text {
  unicode.name_key(name).replace("’", "'").replace("\u{2bc}", "'")
}

// Unicode pairs I with i, but in Turkish the pairs are İ with i, and I with ı.
fn turkish_key(name: Str) -> Text { key(unicode.nfc(name).replace("İ", "i").replace("I", "ı")) }
