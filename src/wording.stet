// Puts deeds and wishes into words, openly or as a diary's hints.
import unicode
import unicode/wrapping
import ./calendar { Day, Hour, Time, Traveler, day_of, hour_of }
import ./dreams { Dream }
import ./history { Event }
import ./keepsakes { Deed, Keepsake }
import ./wishes { Wish }

const page_width = 78

// Wraps text into lines that hang beside an ASCII label.
pub fn paragraph(text: Str, label: Str = "") -> Text {
  width = F64(page_width - label.size)
  lines = wrapping.at_spaces(text, width, part => F64(unicode.display_width(part)))
  "{label}{lines.join("\n" + " ".repeat(label.size))}\n"
}

pub fn when(time: Time) -> Text { "{day_of(time).title} {hour_of(time).name}" }

pub fn wish(wanted: Wish, partner: Str) -> Text {
  match wanted {
    :use(keepsake, day) => "to use the {keepsake.name} on {day.title}"
    :give(keepsake, day) => "to give {partner} the {keepsake.name}, mended, on {day.title}"
    :keep(keepsake) => "to have the {keepsake.name}, mended, when Sunday ends"
  }
}

// What follows a wish in a list, given its owner's dreams.
pub fn dream_mark(wanted: Wish, dreamed: [Dream]) -> Str {
  if dreams.is_dreamed_of(wanted, dreamed) { " (dreamed of)" } else { "" }
}

// The bare fact of a deed, to follow its doer's name.
pub fn fact(deed: Deed, partner: Str) -> Text {
  :handle(verb, keepsake) = deed else return "waited"
  match verb {
    :find => "found the {keepsake.name}"
    :mend => "mended the {keepsake.name}"
    :use => "used the {keepsake.name}"
    :give => "gave {partner} the {keepsake.name}"
    :receive => "received the {keepsake.name} from {partner}"
  }
}

// A diary is written by a deed's doer, and a reply is spoken to them.
pub type Voice = first_person | second_person

// A deed as a story would tell it, to follow that voice's "I" or "You". The dreams are the doer's.
pub fn story(event: Event, voice: Voice, partner: Str, dreamed: [Dream]) -> Text {
  match event.deed {
    :wait => pastime(event, voice, dreamed)
    :handle(:find, keepsake) => "found the {keepsake.name} {hiding_place(keepsake)}"
    :handle(:mend, keepsake) => mending(keepsake)
    :handle(:use, keepsake) => using(keepsake, voice)
    :handle(:give | :receive, _) => fact(event.deed, partner)
  }
}

// A line of the doer's diary, as their partner reads it. The dreams are the doer's.
pub fn hint(event: Event, dreamed: [Dream]) -> Text {
  :handle(verb, keepsake) = event.deed else return "I {pastime(event, :first_person, dreamed)}."
  thing = clue(keepsake, hour_of(event.time))
  match verb {
    :find => "I found {thing}, thick with dust."
    :mend => "I sat and mended {thing}."
    :use => "I spent a happy hour with {thing}."
    :give => "I held out {thing}, and you took it."
    :receive => "You put {thing} into my hands."
  }
}

// A dream, as the dreamer's partner is told it.
pub fn dream(dreamed: Dream, dreamer: Str) -> Text {
  thing = clue(dreamed.wish.keepsake(), hour_of(dreamed.time))
  vision: Text = match dreamed.wish {
    :use(_, day) => "used {thing} on {day.title}"
    :give(_, day) => "gave you {thing}, mended, on {day.title}"
    :keep(_) => "ended the week with {thing}, mended"
  }

  paragraph("You dreamed that {dreamer} {vision}.")
}

fn clue(keepsake: Keepsake, hour: Hour) -> Text {
  match hour {
    :morning => "something made of {keepsake.material}"
    :afternoon => "something marked with a {keepsake.mark}"
    :evening => "something that smelled of {keepsake.scent}"
  }
}

table hiding_place(keepsake: Keepsake) -> Str {
  :harmonica => "in the pocket of a winter coat"
  :flute     => "at the bottom of the linen chest"
  :fiddle    => "in the rafters of the boathouse"
  :spyglass  => "under the lighthouse stairs"
  :locket    => "behind a drawer of the writing desk"
  :camera    => "in a hatbox in the attic"
}

table mending(keepsake: Keepsake) -> Str {
  :harmonica => "straightened the harmonica's reeds"
  :flute     => "cut new pads for the flute"
  :fiddle    => "restrung the fiddle"
  :spyglass  => "reset the spyglass's lens"
  :locket    => "freed the locket's hinge"
  :camera    => "patched the camera's bellows"
}

table using(keepsake: Keepsake, voice: Voice) -> Str {
  :harmonica | _              => "played the harmonica on the harbor wall"
  :flute     | _              => "played a half-remembered lullaby on the flute"
  :fiddle    | _              => "played the fiddle until the neighbors danced"
  :spyglass  | _              => "followed a far sail with the spyglass"
  :locket    | _              => "opened the locket, and knew both faces"
  :camera    | :first_person  => "photographed our two chairs with the camera"
  :camera    | :second_person => "photographed your two chairs with the camera"
}

fn pastime(event: Event, voice: Voice, dreamed: [Dream]) -> Str {
  if dreamed.any(dream => dream.time == event.time) { return "dozed, and dreamed" }
  usual_pastime(day_of(event.time), hour_of(event.time), event.who, voice)
}

// How each hour of the week goes by for each traveler, if they wait.
table usual_pastime(day: Day, hour: Hour, who: Traveler, voice: Voice) -> Str {
  :monday    | :morning   | :forward  | _              => "opened all the shutters"
  :monday    | :morning   | :backward | _              => "slept late"
  :monday    | :afternoon | :forward  | _              => "watched the ferry come in"
  :monday    | :afternoon | :backward | _              => "packed a small bag"
  :monday    | :evening   | :forward  | _              => "set two cups out, by habit"
  :monday    | :evening   | :backward | _              => "practiced saying goodbye"
  :tuesday   | :morning   | :forward  | _              => "listened to the rain"
  :tuesday   | :morning   | :backward | _              => "looked for the umbrella"
  :tuesday   | :afternoon | :forward  | _              => "put pans under the leaks"
  :tuesday   | :afternoon | :backward | _              => "got thoroughly wet"
  :tuesday   | :evening   | :forward  | _              => "kept the soup warm"
  :tuesday   | :evening   | :backward | :first_person  => "dried my shoes by the stove"
  :tuesday   | :evening   | :backward | :second_person => "dried your shoes by the stove"
  :wednesday | :morning   | :forward  | _              => "walked into the fog"
  :wednesday | :morning   | :backward | _              => "listened to the foghorn"
  :wednesday | :afternoon | :forward  | _              => "began a long novel"
  :wednesday | :afternoon | :backward | _              => "read the last chapter first"
  :wednesday | :evening   | :forward  | :first_person  => "thought I heard the gate"
  :wednesday | :evening   | :forward  | :second_person => "thought you heard the gate"
  :wednesday | :evening   | :backward | _              => "came home late, and quietly"
  :thursday  | :morning   | :forward  | _              => "let the tea go cold"
  :thursday  | :morning   | :backward | _              => "burned the toast"
  :thursday  | :afternoon | :forward  | _              => "sat in the sun on the steps"
  :thursday  | :afternoon | :backward | _              => "dozed under the pear tree"
  :thursday  | :evening   | :forward  | _              => "wished the clock would stop"
  :thursday  | :evening   | :backward | _              => "turned the clock to the wall"
  :friday    | :morning   | :forward  | _              => "wrote half a letter"
  :friday    | :morning   | :backward | _              => "wandered through the market"
  :friday    | :afternoon | :forward  | _              => "skimmed stones"
  :friday    | :afternoon | :backward | _              => "ate plums on the quay"
  :friday    | :evening   | :forward  | _              => "watched the tide turn"
  :friday    | :evening   | :backward | _              => "counted the boats home"
  :saturday  | :morning   | :forward  | _              => "hung out the washing"
  :saturday  | :morning   | :backward | _              => "chased the washing down the lane"
  :saturday  | :afternoon | :forward  | _              => "tied down the shutters"
  :saturday  | :afternoon | :backward | _              => "leaned into the wind"
  :saturday  | :evening   | :forward  | _              => "counted the thunderclaps"
  :saturday  | :evening   | :backward | _              => "waited out the storm"
  :sunday    | :morning   | :forward  | _              => "swept up the leaves"
  :sunday    | :morning   | :backward | _              => "lay listening to the bells"
  :sunday    | :afternoon | :forward  | _              => "followed footprints in the sand"
  :sunday    | :afternoon | :backward | _              => "walked the length of the beach"
  :sunday    | :evening   | :forward  | :first_person  => "saw a lamp in our window"
  :sunday    | :evening   | :forward  | :second_person => "saw a lamp in your window"
  :sunday    | :evening   | :backward | _              => "left the lamp burning"
}
