import tasks
import server/scenarios { stored_rows }
import ./commands { Topic }
import ./drawn
import ./narration
import ./players { argument_of, home, receive, send, start_game, visit_from, with_server }
import ./rooms { Room }
import ./samples { view_of }
import ./wishes

test "no name can steer a terminal, or pass for more than one word" {
  for number in 0..0x11_0000 {
    c = Char.of(u32(number)) else continue
    if c.is_unsafe_to_print() or c.is_space() { expect Name.of("A{c}") is none }
  }
}

test "nothing that's invisible can be a name, or hide in one" {
  ranges = unicode.property_ranges("Default_Ignorable_Code_Point") else panic("no such property")
  for range in ranges.chunks(2) {
    for number in range[0]..=range[1] {
      c = Char.of(u32(number)) else panic("not a character")
      for text in ["{c}", "{c}A", "A{c}", "A{c}n", "A-{c}"] { expect Name.of(text) is none }
    }
  }

  // Egyptian's full and half blanks are letters, and aren't default ignorable.
  for blank in "\u{13441}\u{13442}".chars {
    for text in ["{blank}", "{blank}{blank}"] { expect Name.of(text) is none }
  }
}

// The rule for a name's shape, said another way: apostrophes and hyphens cut it into parts, and
// each part is a letter and then any letters and marks. Here a is a letter, and U+0308 a mark.
fn has_shape_of_name(text: Str) -> Bool {
  parts = text.replace("’", "-").replace("'", "-").split('-').map(part => part.char_list())
  parts.all(part => part.first() == 'a' and part.all(c => c is 'a' | '\u{308}'))
}

test "letters, marks, apostrophes and hyphens make a name in just the orders that are allowed" {
  var texts: List<Text> = [""]
  for _ in 0..=6 {
    for text in texts {
      expect (Name.of(text) is not none) == has_shape_of_name(text)
    }

    texts = texts.flat_map(text => "a\u{308}'’-2".char_list().map(c => "{text}{c}"))
  }
}

test "a name may have the letters and marks of any script, and only three other characters" {
  set_time_limit(120s)
  for number in 0..0x11_0000 {
    c = Char.of(u32(number)) else continue
    if unicode.is_default_ignorable(c) { continue }

    kind = unicode.category(c).label[0]
    expect (Name.of("{c}n") is not none) == (kind == 'L')
    expect (Name.of("A{c}") is not none) == (kind is 'L' | 'M')
    expect (Name.of("A{c}n") is not none) == (kind is 'L' | 'M' or c is '\'' | '’' | '-')
  }
}

test "a name has up to twenty code points, of whatever kind" {
  twenty = each("a".repeat(20), "𠮷".repeat(20), "e\u{308}".repeat(10), "a{"-a’a".repeat(4)}'an")
  expect Name.of(twenty) is some(name) and name == twenty
  expect Name.of("{twenty}e") is none
}

test "two names are the same just when they differ in capitals, encoding or apostrophes" {
  // Each row has the spellings of one name.
  rows: List<List<Text>> = [
    ["Sam", "SAM", "sAm"],
    ["Sammy"],
    ["S\u{430}m"],  // Its Cyrillic letter only looks like an a.
    ["Zoe", "ZOE"],
    ["Zo\u{eb}", "Zoe\u{308}", "ZO\u{cb}", "ZOE\u{308}"],
    ["Zo\u{e9}"],
    ["O'Neil", "o’neil", "O’NEIL"],
    ["O-Neil"],
    ["ONeil"],
    ["D'a’b", "D’a'b"],
    ["Vi\u{1ec7}t", "Vie\u{323}\u{302}t", "VIE\u{302}\u{323}T"],
    ["Strauß", "STRAUSS"],
    ["Νίκος", "ΝΊΚΟΣ"],
    ["Işık", "IŞIK", "ışık"],
    ["İpek", "ipek", "I\u{307}PEK"],
    ["Sıla"],
    ["Sila"],
    ["प्रिया"],
    ["प्रिय"],
  ]
  for row in rows {
    for a in row {
      for b in rows.join([]) { expect are_same(a, b) == row.has(b) }
    }
  }
}

test "every letter is the same as its capital, its small form and its other encodings" {
  set_time_limit(120s)
  for number in 0..0x11_0000 {
    c = Char.of(u32(number)) else continue
    if not unicode.is_letter(c) { continue }

    name = "{c}"
    for form in [unicode.upper(name), unicode.lower(name), unicode.nfd(name), unicode.nfc(name)] {
      expect form == name or are_same(name, form)
    }
  }
}

const apostrophes = "'\u{2bc}’"

test "just three characters count as an apostrophe, when names are compared" {
  set_time_limit(120s)
  var found = ""
  for number in 0..0x11_0000 {
    c = Char.of(u32(number)) else continue
    if Name.of("O{c}Neil") is some(name) and are_same(name, "O'Neil") { found.push_char(c) }
  }

  expect found == apostrophes
}

// The letter ŉ hides one, since its capital is ʼN.
test "any apostrophe stands for any other, anywhere in a name and with either rule for capitals" {
  (a, b) = (each(apostrophes.char_list()), each(apostrophes.char_list()))
  for (form, other_form) in [
    ("_a", "_A"),
    ("a_", "A_"),
    ("a_b_c", "A_B_C"),
    ("ı_i", "I_İ"),
    ("aŉ", "A_N"),
  ] {
    expect are_same(form.replace("_", "{a}"), other_form.replace("_", "{b}"))
    expect not are_same(form.replace("_", "{a}"), other_form.replace("_", ""))
  }
}

// ## Starting and joining a game

const bad_name = "A name is one word of up to 20 characters, like Zoë, O'Neil or Anne-Marie.\n"
const name_taken = "Your partner has that name. Choose another.\n"

test "a real name starts or joins a game, and the partner sees it as it was typed" with scenarios {
  name = each(
    "प्रिया",
    "น้ำ",
    "李明",
    "O'Neil",
    "O’Neil",
    "Anne-Marie",
    "Zoe\u{308}",
    "e\u{308}".repeat(10),
  )
  with_server(() => {
    code = argument_of("join", send("first", "new {name}"))
    expect send("bo", "join {code} Bo").contains("and {name}'s on Monday.")

    _ = send("second", "join {argument_of("join", send("cy", "new Cy"))} {name}")
    expect receive("cy").contains("and {name}'s on Sunday.")
  })
}

test "any other name is refused, and the player can try again" with scenarios {
  too_long = "e\u{308}".repeat(10) + "e"
  with_server(() => {
    code = argument_of("join", send("cy", "new Cy"))
    for connection in ["ann", "bo"] { _ = receive(connection) }
    for name in ["-Ann", "Ann-", "A--n", "'", "Ann2", "\u{308}Ann", "A-\u{308}n", too_long] {
      expect send("ann", "new {name}") == bad_name
      expect send("bo", "join {code} {name}") == bad_name
    }

    expect receive("cy") == ""
    expect send("ann", "new Ann").contains("  join ")
    expect send("bo", "join {code} Bo").ends_with("> Sunday morning. What do you do?\n")
  })
}

test "a name with a space, or a mistyped day, gets the rule for names" with scenarios {
  with_server(() => {
    code = argument_of("join", send("ann", "new Ann"))
    _ = receive("mary")
    for line in ["new Mary Ann", "new Mary Ann sunday", "new Bo friday", "join {code} Mary Ann"] {
      expect send("mary", line) == bad_name
    }

    expect receive("ann") == ""
    expect send("mary", "join {code} Mary").ends_with("> Sunday morning. What do you do?\n")
  })
}

test "a name with an invisible character is refused" with scenarios {
  with_server(() => {
    _ = receive("ann")
    expect send("ann", "new \u{3164}") == bad_name
    for unseen in "\u{3164}\u{34f}\u{fe0f}\u{200b}\u{202e}".chars {
      expect send("ann", "new Ann{unseen}") == bad_name
    }
  })
}

test "nobody can join under the waiting partner's name, however it's typed" with scenarios {
  (first, same, different) = each(
    ("Sam", "Sam", "Sammy"),
    ("Sam", "SAM", "Sammy"),
    ("Zo\u{eb}", "ZOE\u{308}", "Zoe"),
    ("O'Neil", "o’neil", "ONeil"),
    ("Мар'яна", "Мар\u{2bc}яна", "Маряна"),
    ("O\u{2bc}Neil", "O’Neil", "ONeil"),
  )
  with_server(() => {
    code = argument_of("join", send("ann", "new {first} {each("monday", "sunday")}"))
    for connection in ["bo", "cy"] { _ = receive(connection) }
    expect send("bo", "join {code} {same}") == name_taken
    expect receive("ann") == ""

    expect send("bo", "join {code} {different}").ends_with("morning. What do you do?\n")
    for name in [first, different] {
      expect send("cy", "join {code} {name}") == "That game already has its two players.\n"
    }
  })
}

test "a refused name isn't a wrong code, and changes nothing that's saved" with scenarios {
  (name, refusal) = each(("SAM", name_taken), ("Sam2", bad_name))
  with_server(() => {
    code = argument_of("join", send("sam", "new Sam"))
    before = stored_rows("rooms")
    replies = tasks.map_index(40, _ => visit_from(home, "join {code} {name}"))
    expect replies.all(reply => reply.ends_with("{refusal}Until yesterday.\n"))
    expect before.size == 1 and stored_rows("rooms") == before
    expect receive("sam") == ""
    expect visit_from(home, "join {code} Bo").contains("What do you do?")
  })
}

test "when a namesake and someone else take an invitation at once, the other gets the seat"
    with scenarios {
  with_server(() => {
    code = argument_of("join", send("ann", "new Sam"))
    replies =
      simulate(only: [], () => tasks.map(["Sam", "Bo"], name => send(name, "join {code} {name}")))
    expect replies[0].ends_with(name_taken) or replies[0].ends_with("has its two players.\n")
    expect replies[1].ends_with("> Sunday morning. What do you do?\n")
    expect receive("ann").contains("and Bo's on Sunday.")
  })
}

test "players in different games may share a name" with scenarios {
  with_server(() => {
    _ = start_game()
    code = argument_of("join", send("another bo", "new Bo"))
    expect send("another ann", "join {code} Ann").ends_with("> Sunday morning. What do you do?\n")
  })
}

// ## On screens

// All that the partner of the named player can be shown in one game, word by word.
fn words_shown(name: Str) -> List<Text> {
  deal = wishes.deal(1)
  var room = Room(deal.wishes)
  room.sit(:forward, name, "a")
  room.sit(:backward, "Bo", "b")

  var told = narration.opening(view_of(room, :backward))
  for step in drawn.accepted(drawn.play_out(room, deal.solution, 1, drawn.careful)) {
    now = view_of(step.after, :backward)
    told.add(narration.news(view_of(step.before, :backward), now))
    for topic in Topic.all { told.add(narration.show(now, topic)) }
  }

  told.words().map(word => "{word}")
}

test "every screen prints a name byte for byte as it was typed" {
  name = each("प्रिया", "น้ำ", "o’neil", "Anne-Marie", "Zoe\u{308}", "Zo\u{eb}")
  expect words_shown(name) == words_shown("Ann").map(word => word.replace("Ann", name))
}
