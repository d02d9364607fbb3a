// Reads a line that a player typed.
import ./calendar { Traveler }
import ./refusal { Refusal }
import ./rooms { Name }

pub type Command = new(Name, Traveler)

// Capitals matter only in a name.
pub fn parse(line: Str) -> Command {
  typed = line.words().list()
  lowered = line.lower_ascii()
  match lowered.words().list() {
    ["new", _] | ["new", _, "monday"] => :new(parse_name(typed[1]), :forward)
    ["new", _, "sunday"] => :new(parse_name(typed[1]), :backward)
    else => fail Refusal.unknown_command
  }
}

fn parse_name(word: Str) -> Name { Name.of(word) else fail Refusal.bad_name }

expect parse(" NEW  Zoë ") == :new("Zoë", :forward)
expect parse("new Bo Sunday") == :new("Bo", :backward)
expect parse("new Bo friday") fails :unknown_command
expect parse("new \u{1b}[2J") fails :bad_name
expect parse("new {"a".repeat(21)}") fails :bad_name
