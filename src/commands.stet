// Reads a line that a player typed.
import ./calendar { Traveler }
import ./keepsakes { Deed, Keepsake, Verb }
import ./names { Name }
import ./refusal { Refusal }
import ./rooms { Move }

pub type Command = enter(Entrance) | play(Move) | show(Topic) | help | rules | quit

pub type Topic = look | status | wishes | keepsakes | diary | week

// The ways to get a seat.
pub type Entrance = new(Name, Traveler) | join(code: Text, name: Name) | resume(key: Text)

// Capitals matter only in a name.
pub fn parse(line: Str) -> Command {
  typed = line.words().list()
  lowered = line.lower_ascii()
  match lowered.words().list() {
    ["new", _] | ["new", _, "monday"] => :enter(:new(parse_name(typed[1]), :forward))
    ["new", _, "sunday"] => :enter(:new(parse_name(typed[1]), :backward))
    ["join", code, _] => :enter(:join(code, parse_name(typed[2])))
    ["new", _, _, ..] | ["join", _, _, _, ..] => fail Refusal.bad_name
    ["resume", key] => :enter(:resume(key))
    ["help"] => :help
    ["rules"] => :rules
    ["quit"] => :quit
    ["wait"] => :play(:deed(:wait))
    ["dream", "1"] => :play(:dream(1))
    ["dream", "2"] => :play(:dream(2))
    ["dream", "3"] => :play(:dream(3))
    ["dream", ..] => fail Refusal.bad_dream
    [word] if Topic.from_name(word) is some(topic) => :show(topic)
    [verb, keepsake] | [verb, "the", keepsake] => :play(:deed(parse_deed(verb, keepsake)))
    else => fail Refusal.unknown_command
  }
}

fn parse_deed(verb: Str, keepsake: Str) -> Deed {
  :handle(
    Verb.from_name(verb) else fail Refusal.unknown_command,
    Keepsake.from_name(keepsake) else fail Refusal.unknown_keepsake,
  )
}

fn parse_name(word: Str) -> Name { Name.of(word) else fail Refusal.bad_name }

expect parse(" NEW  Zoë ") == :enter(:new("Zoë", :forward))
expect parse("new Bo Sunday") == :enter(:new("Bo", :backward))
expect parse("join 0A1B Bo") == :enter(:join("0a1b", "Bo"))
expect parse("new Bo friday") fails :bad_name
expect parse("new") fails :unknown_command
expect parse("join 0a1b") fails :unknown_command
expect parse("new \u{1b}[2J") fails :bad_name
expect parse("new {"a".repeat(21)}") fails :bad_name
expect parse("Mend the Flute") == :play(:deed(:handle(:mend, :flute)))
expect parse("find teapot") fails :unknown_keepsake
expect parse("diary") == :show(:diary)
expect parse("Dream  2") == :play(:dream(2))

test "a dream is of wish 1, 2 or 3" {
  rest = each("", "0", "4", "-1", "+1", "01", "1 2", "fiddle", "the fiddle")
  expect parse("dream {rest}") fails :bad_dream
}

test "any line is either a command or refused" (line: Text) {
  _ = parse(line) catch refusal {
    expect refusal is :unknown_command | :unknown_keepsake | :bad_name | :bad_dream
    return
  }
}
