// What a player may be called.
import unicode

const max_name_size = 20

// A name is printed as it was typed, on the partner's terminal.
pub type Name = Text where is_name(it)

fn is_name(text: Str) -> Bool {
  chars = text.char_list()
  chars.size <= max_name_size and chars.all(c => unicode.is_letter(c)) and is_visible(chars)
}

fn is_visible(chars: [Char]) -> Bool {
  chars.all(c => not unicode.is_default_ignorable(c))
    and chars.any(c => unicode.is_letter(c) and not is_blank_hieroglyph(c))
}

// These letters are drawn as empty space, though they aren't default ignorable.
fn is_blank_hieroglyph(c: Char) -> Bool { c is '\u{13441}' | '\u{13442}' }
