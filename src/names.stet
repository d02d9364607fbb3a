// What a player may be called.
import unicode

const max_name_size = 20

// A name is printed on the partner's terminal, so it has nothing but letters.
pub type Name = Text
  where 1 <= it.char_count() <= max_name_size and it.char_list().all(c => unicode.is_letter(c))
