// Puts deeds and wishes into words, openly or as a diary's hints.
import unicode
import unicode/wrapping
import ./calendar { Hour, Time, day_of, hour_of, hours_per_week }
import ./history { Event }
import ./keepsakes { Deed, Keepsake }
import ./wishes { Wish }

const page_width = 78

// Wraps text into indented lines.
pub fn paragraph(text: Str, indent: Size = 0) -> Text {
  lines =
    wrapping.at_spaces(text, F64(page_width - indent), part => F64(unicode.display_width(part)))
  lines.map(line => "{" ".repeat(indent)}{line}\n").join("")
}

pub fn when(time: Time) -> Text { "{day_of(time).title} {hour_of(time).name}" }

pub fn wish(wanted: Wish, partner: Str) -> Text {
  match wanted {
    :use(keepsake, day) => "to use the {keepsake.name} on {day.title}"
    :give(keepsake, day) => "to give {partner} the {keepsake.name}, mended, on {day.title}"
    :keep(keepsake) => "to have the {keepsake.name}, mended, when Sunday ends"
  }
}

// The bare fact of a deed, to follow its doer's name.
pub fn fact(deed: Deed, partner: Str) -> Text {
  :handle(verb, keepsake) = deed else return "waited"
  match verb {
    :find => "found the {keepsake.name}"
    :mend => "mended the {keepsake.name}"
    :use => "used the {keepsake.name}"
    :give => "gave {partner} the {keepsake.name}"
    :receive => "received the {keepsake.name} from {partner}"
  }
}

// The same as a story would tell it, to follow "I" or "You".
pub fn story(event: Event, partner: Str) -> Text {
  match event.deed {
    :wait => pastimes[event.time]
    :handle(:find, keepsake) => "found the {keepsake.name} {hiding_place(keepsake)}"
    :handle(:mend, keepsake) => mending(keepsake)
    :handle(:use, keepsake) => using(keepsake)
    :handle(:give | :receive, _) => fact(event.deed, partner)
  }
}

// A line of the doer's diary, as their partner reads it.
pub fn hint(event: Event) -> Text {
  :handle(verb, keepsake) = event.deed else return "I {pastimes[event.time]}."
  thing = clue(keepsake, hour_of(event.time))
  match verb {
    :find => "I found {thing}, thick with dust."
    :mend => "I sat and mended {thing}."
    :use => "I spent a happy hour with {thing}."
    :give => "I held out {thing}, and you took it."
    :receive => "You put {thing} into my hands."
  }
}

fn clue(keepsake: Keepsake, hour: Hour) -> Text {
  match hour {
    :morning => "something made of {keepsake.material}"
    :afternoon => "something marked with a {keepsake.mark}"
    :evening => "something that smelled of {keepsake.scent}"
  }
}

table hiding_place(keepsake: Keepsake) -> Str {
  :harmonica => "in the pocket of a winter coat"
  :flute     => "at the bottom of the linen chest"
  :fiddle    => "in the rafters of the boathouse"
  :spyglass  => "under the lighthouse stairs"
  :locket    => "behind a drawer of the writing desk"
  :camera    => "in a hatbox in the attic"
}

table mending(keepsake: Keepsake) -> Str {
  :harmonica => "straightened the harmonica's reeds"
  :flute     => "cut new pads for the flute"
  :fiddle    => "restrung the fiddle"
  :spyglass  => "reset the spyglass's lens"
  :locket    => "freed the locket's hinge"
  :camera    => "patched the camera's bellows"
}

table using(keepsake: Keepsake) -> Str {
  :harmonica => "played the harmonica on the harbor wall"
  :flute     => "played a half-remembered lullaby on the flute"
  :fiddle    => "played the fiddle until the neighbors danced"
  :spyglass  => "followed a far sail with the spyglass"
  :locket    => "opened the locket, and knew both faces"
  :camera    => "photographed our two chairs with the camera"
}

// How each hour of the week goes by for someone who waits.
const pastimes: [Str; hours_per_week] = [
  "opened all the shutters",
  "watched the ferry come in",
  "set two cups out, by habit",
  "listened to the rain",
  "put pans under the leaks",
  "dried my shoes by the stove",
  "walked into the fog",
  "read the last chapter first",
  "thought I heard the gate",
  "let the tea go cold",
  "sat in the sun on the steps",
  "wished the clock would stop",
  "wandered through the market",
  "ate plums on the quay",
  "counted the boats home",
  "chased the washing down the lane",
  "leaned into the wind",
  "waited out the storm",
  "lay listening to the bells",
  "walked the length of the beach",
  "left the lamp burning",
]
