// Puts deeds and wishes into words, openly or as a diary's hints.
import unicode
import unicode/wrapping
import ./calendar { Hour, Time, day_of, hour_of, hours_per_week }
import ./dreams { Dream }
import ./history { Event }
import ./keepsakes { Deed, Keepsake }
import ./wishes { Wish }

const page_width = 78

// Wraps text into lines that hang beside an ASCII label.
pub fn paragraph(text: Str, label: Str = "") -> Text {
  width = F64(page_width - label.size)
  lines = wrapping.at_spaces(text, width, part => F64(unicode.display_width(part)))
  "{label}{lines.join("\n" + " ".repeat(label.size))}\n"
}

pub fn when(time: Time) -> Text { "{day_of(time).title} {hour_of(time).name}" }

pub fn wish(wanted: Wish, partner: Str) -> Text {
  match wanted {
    :use(keepsake, day) => "to use the {keepsake.name} on {day.title}"
    :give(keepsake, day) => "to give {partner} the {keepsake.name}, mended, on {day.title}"
    :keep(keepsake) => "to have the {keepsake.name}, mended, when Sunday ends"
  }
}

// What follows a wish in a list, given its owner's dreams.
pub fn dream_mark(wanted: Wish, dreamed: [Dream]) -> Str {
  if dreams.is_dreamed_of(wanted, dreamed) { " (dreamed of)" } else { "" }
}

// The bare fact of a deed, to follow its doer's name.
pub fn fact(deed: Deed, partner: Str) -> Text {
  :handle(verb, keepsake) = deed else return "waited"
  match verb {
    :find => "found the {keepsake.name}"
    :mend => "mended the {keepsake.name}"
    :use => "used the {keepsake.name}"
    :give => "gave {partner} the {keepsake.name}"
    :receive => "received the {keepsake.name} from {partner}"
  }
}

// A diary is written by a deed's doer, and a reply is spoken to them.
pub table Voice | i: Str | my: Str | our: Str {
  first_person  | "I"    | "my"    | "our"
  second_person | "you"  | "your"  | "your"
}

// A deed as a story would tell it, to follow that voice's "I" or "You". The dreams are the doer's.
pub fn story(event: Event, voice: Voice, partner: Str, dreamed: [Dream]) -> Text {
  match event.deed {
    :wait => pastime(event, voice, dreamed)
    :handle(:find, keepsake) => "found the {keepsake.name} {hiding_place(keepsake)}"
    :handle(:mend, keepsake) => mending(keepsake)
    :handle(:use, keepsake) => using(keepsake, voice)
    :handle(:give | :receive, _) => fact(event.deed, partner)
  }
}

// A line of the doer's diary, as their partner reads it. Only a wait's line needs their dreams.
pub fn hint(event: Event, dreamed: [Dream] = []) -> Text {
  :handle(verb, keepsake) = event.deed else return "I {pastime(event, :first_person, dreamed)}."
  thing = clue(keepsake, hour_of(event.time))
  match verb {
    :find => "I found {thing}, thick with dust."
    :mend => "I sat and mended {thing}."
    :use => "I spent a happy hour with {thing}."
    :give => "I held out {thing}, and you took it."
    :receive => "You put {thing} into my hands."
  }
}

// A dream, as the dreamer's partner is told it.
pub fn dream(dreamed: Dream, dreamer: Str) -> Text {
  thing = clue(dreamed.wish.keepsake(), hour_of(dreamed.time))
  vision: Text = match dreamed.wish {
    :use(_, day) => "used {thing} on {day.title}"
    :give(_, day) => "gave you {thing}, mended, on {day.title}"
    :keep(_) => "ended the week with {thing}, mended"
  }

  paragraph("You dreamed that {dreamer} {vision}.")
}

fn clue(keepsake: Keepsake, hour: Hour) -> Text {
  match hour {
    :morning => "something made of {keepsake.material}"
    :afternoon => "something marked with a {keepsake.mark}"
    :evening => "something that smelled of {keepsake.scent}"
  }
}

table hiding_place(keepsake: Keepsake) -> Str {
  :harmonica => "in the pocket of a winter coat"
  :flute     => "at the bottom of the linen chest"
  :fiddle    => "in the rafters of the boathouse"
  :spyglass  => "under the lighthouse stairs"
  :locket    => "behind a drawer of the writing desk"
  :camera    => "in a hatbox in the attic"
}

table mending(keepsake: Keepsake) -> Str {
  :harmonica => "straightened the harmonica's reeds"
  :flute     => "cut new pads for the flute"
  :fiddle    => "restrung the fiddle"
  :spyglass  => "reset the spyglass's lens"
  :locket    => "freed the locket's hinge"
  :camera    => "patched the camera's bellows"
}

fn using(keepsake: Keepsake, voice: Voice) -> Text {
  match keepsake {
    :harmonica => "played the harmonica on the harbor wall"
    :flute => "played a half-remembered lullaby on the flute"
    :fiddle => "played the fiddle until the neighbors danced"
    :spyglass => "followed a far sail with the spyglass"
    :locket => "opened the locket, and knew both faces"
    :camera => "photographed {voice.our} two chairs with the camera"
  }
}

fn pastime(event: Event, voice: Voice, dreamed: [Dream]) -> Str {
  if dreamed.any(dream => dream.time == event.time) { return "dozed, and dreamed" }
  pastimes[Int(voice)][event.time][Int(event.who)]
}

const pastimes: List<[[Text; 2]; hours_per_week]> = Voice.all.map(voice => pastimes_in(voice))

// How each hour of the week goes by for each traveler, if they wait.
fn pastimes_in(voice: Voice) -> [[Text; 2]; hours_per_week] {
  [
    ["opened all the shutters", "slept late"],
    ["watched the ferry come in", "packed a small bag"],
    ["set two cups out, by habit", "practiced saying goodbye"],
    ["listened to the rain", "looked for the umbrella"],
    ["put pans under the leaks", "got thoroughly wet"],
    ["kept the soup warm", "dried {voice.my} shoes by the stove"],
    ["walked into the fog", "listened to the foghorn"],
    ["began a long novel", "read the last chapter first"],
    ["thought {voice.i} heard the gate", "came home late, and quietly"],
    ["let the tea go cold", "burned the toast"],
    ["sat in the sun on the steps", "dozed under the pear tree"],
    ["wished the clock would stop", "turned the clock to the wall"],
    ["wrote half a letter", "wandered through the market"],
    ["skimmed stones", "ate plums on the quay"],
    ["watched the tide turn", "counted the boats home"],
    ["hung out the washing", "chased the washing down the lane"],
    ["tied down the shutters", "leaned into the wind"],
    ["counted the thunderclaps", "waited out the storm"],
    ["swept up the leaves", "lay listening to the bells"],
    ["followed footprints in the sand", "walked the length of the beach"],
    ["saw a lamp in {voice.our} window", "left the lamp burning"],
  ]
}
