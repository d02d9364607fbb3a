// Reads a line that a player typed.
import ./calendar { Traveler }
import ./refusal { Refusal }
import ./rooms { Name }

pub type Command = enter(Entrance) | quit

// The ways to get a seat.
pub type Entrance = new(Name, Traveler) | join(code: Text, name: Name) | resume(key: Text)

// Capitals matter only in a name.
pub fn parse(line: Str) -> Command {
  typed = line.words().list()
  lowered = line.lower_ascii()
  match lowered.words().list() {
    ["new", _] | ["new", _, "monday"] => :enter(:new(parse_name(typed[1]), :forward))
    ["new", _, "sunday"] => :enter(:new(parse_name(typed[1]), :backward))
    ["join", code, _] => :enter(:join(code, parse_name(typed[2])))
    ["resume", key] => :enter(:resume(key))
    ["quit"] => :quit
    else => fail Refusal.unknown_command
  }
}

fn parse_name(word: Str) -> Name { Name.of(word) else fail Refusal.bad_name }

expect parse(" NEW  Zoë ") == :enter(:new("Zoë", :forward))
expect parse("new Bo Sunday") == :enter(:new("Bo", :backward))
expect parse("join 0A1B Bo") == :enter(:join("0a1b", "Bo"))
expect parse("new Bo friday") fails :unknown_command
expect parse("new \u{1b}[2J") fails :bad_name
expect parse("new {"a".repeat(21)}") fails :bad_name
