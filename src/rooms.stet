// A room is where one game is played. Each of its two seats is opened by a secret key.
import codec
import sha256
import server/store
import ./calendar { Pair, Traveler }
import ./dreams { Dream, WishNumber, max_dreams }
import ./game { Ending, Game }
import ./history { History }
import ./keepsakes { Deed }
import ./names { Name }
import ./refusal { Refusal }
import ./wishes { Wish }

// A new player needs a Name, but a saved one keeps theirs even if it would now be refused.
data Seat { name: Text, key_hash: [u8; 32] }

pub type Room {
  seats: Pair<Seat?> = Pair { forward: none, backward: none },
  wishes: Pair<List<Wish>>,  // Only `view` gives these out.
  pub readonly game: Game,
  dreams: Pair<List<Dream>> = Pair { forward: [], backward: [] },  // each dreamer's, oldest first
  pub last_used: Moment = Moment.epoch(),
}
  // **Two dreams at most.** It says 2 rather than `max_dreams` on purpose, to check that constant.
  claim @dreams.forward.size <= 2 and @dreams.backward.size <= 2

pub Room is store.Row

pub fn Room.new(take dealt: Pair<List<Wish>>) -> Room { Room { wishes: dealt, game: Game() } }

// Whether everyone who sat in the earlier room has the same seat, key and wishes in this one.
pub fn Room.keeps_players_of(self, earlier: Room) -> Bool {
  @wishes == earlier.wishes
    and Traveler.all.all(
      who => earlier.seats.of(who) is none or @seats.of(who) == earlier.seats.of(who)
    )
}

// Whether each player has all the dreams that they had in the earlier room, unchanged.
pub fn Room.keeps_dreams_of(self, earlier: Room) -> Bool {
  Traveler.all.all(who => {
    (before, after) = (earlier.dreams.of(who), @dreams.of(who))
    before.size <= after.size and after[..before.size] == before
  })
}

// Whether both seats are taken, under one name.
pub fn Room.has_namesakes(self) -> Bool {
  @seats.forward is some(forward)
    and @seats.backward is some(backward)
    and names.are_same(forward.name, backward.name)
}

pub spec fn Room.opens(self, who: Traveler, key: Str) -> Bool {
  @seats.of(who)?.key_hash == sha256.sha256(key)
}

pub spec fn Room.has_grantable_wishes(self) -> Bool {
  any week: History { wishes.grants_all(week, @wishes) }
}

// A room's code invites a partner, and is short enough to read aloud.
pub fn new_code() -> Text { codec.hex(Random.bytes(5)) }

// A key begins with its room's code.
pub fn new_key(code: Str) -> Text { "{code}-{codec.hex(Random.bytes(16))}" }

pub fn code_of(key: Str) -> Str { key.cut('-').0 }

pub spec fn Room.name_of(self, who: Traveler) -> Text? { @seats.of(who)?.name }

pub fn Room.has_player_named(self, name: Str) -> Bool {
  Traveler.all.any(who => @seats.of(who) is some(seat) and names.are_same(seat.name, name))
}

pub fn Room.sit(edit self, who: Traveler, name: Name, key: Str) {
  claim succeeds == ((old @seats).of(who) is none and not (old self).has_player_named(name))

  // Nobody loses a seat to someone who comes later.
  claim every seated: Traveler {
    if (old @seats).of(seated) is not none { @seats.of(seated) == (old @seats).of(seated) }
  }

  claim if succeeds { @opens(who, key) and @name_of(who) == name }
  claim @seats.of(who.partner()) == (old @seats).of(who.partner()) and @game == old @game

  if @seats.of(who) is not none { fail Refusal.seat_taken }
  if @has_player_named(name) { fail Refusal.name_taken }
  @seats.of(who) = Seat { name, key_hash: sha256.sha256(key) }
}

pub fn Room.free_seat(self) -> Traveler? { Traveler.all.first_where(who => @seats.of(who) is none) }

pub fn Room.seat_for(self, key: Str) -> Traveler? {
  claim if result is some(who) { @seats.of(who)?.key_hash == sha256.sha256(key) }
  claim if result is none {
    every who: Traveler { not @opens(who, key) }
  }

  hash = sha256.sha256(key)
  Traveler.all.first_where(who => @seats.of(who)?.key_hash == hash)
}

// How a player spends an hour.
pub type Move = deed(Deed) | dream(WishNumber)

// What the week records of it.
pub spec fn Move.as_deed(self) -> Deed {
  if self is :deed(deed) { deed } else { :wait }
}

pub fn Room.play(edit self, who: Traveler, deed: Deed) {
  claim if fails { identical(self, old self) }
  claim @seats == old @seats and @dreams == old @dreams

  // Once both are seated, a move does what the game's rules say.
  claim if (old self).free_seat() is not none {
    fails :no_partner
  } else {
    if (old @game).after_move(who, deed) returns next { succeeds and @game == next } else { fails }
  }

  if @free_seat() is not none { fail Refusal.no_partner }
  @game.play(who, deed)
}

pub fn Room.dream(edit self, who: Traveler, number: WishNumber) {
  claim if fails { identical(self, old self) }
  claim @seats == old @seats

  // **A dream is a wait,** as far as the game's record, deja vus and ending go.
  claim if (old self).free_seat() is none
      and (old @game).after_move(who, :wait) returns next
      and (old self).allows(who, :dream(number)) {
    succeeds and @game == next
  } else {
    fails
  }

  claim if succeeds { @has_dreams_after(old self, who, :dream(number)) }

  // The harm that must never happen: a dream is spent, and it's out at once, or has no turn to
  // arrive in. Turn 7 is the last, which is written out to check the code's own count.
  claim every dream in @dreams.of(who)[(old @dreams).of(who).size..] {
    (old @game).turns_finished() < dream.turn(who) < 7
  }

  if @free_seat() is not none { fail Refusal.no_partner }
  dream = Dream { time: @game.hour_to_spend(who), wish: @wishes.of(who)[number - 1] }
  if dream.refusal(who, @dreams.of(who)) is some(refusal) { fail refusal }

  @game.play(who, :wait)
  is_stopped_by_deja_vu = @game.week.deed(dream.time, who) is none
  if not is_stopped_by_deja_vu { @dreams.of(who).push(dream) }
}

// Whether the rules for dreams have nothing against a move. The numbers are README.md's, written
// out to check the code's: turn 7 begins once 6 are finished, and a player has 2 dreams.
pub spec fn Room.allows(self, who: Traveler, move: Move) -> Bool {
  wish = @wish_behind(who, move) else return true
  @game.turns_finished() < 6
    and @dreams.of(who).size < 2
    and every dream in @dreams.of(who) { dream.wish != wish }
}

// Returns none unless the move is a dream.
pub spec fn Room.wish_behind(self, who: Traveler, move: Move) -> Wish? {
  if move is :dream(number) { @wishes.of(who).get(number - 1) } else { none }
}

// **True to the wish that was chosen.** An accepted move adds its own dream, unless deja vu stopped
// it, and no other.
pub spec fn Room.has_dreams_after(self, earlier: Room, who: Traveler, move: Move) -> Bool {
  added: [Dream] = if earlier.wish_behind(who, move) is some(wish)
      and earlier.game.hour_to_play(who) is some(time)
      and @game.deja_vus.size == earlier.game.deja_vus.size {
    [Dream { time, wish }]
  } else {
    []
  }

  @dreams.of(who) == earlier.dreams.of(who) + added
    and @dreams.of(who.partner()) == earlier.dreams.of(who.partner())
}

// ## What a player may see

// What a player keeps to themselves until the game is over.
pub data Secrets { wishes: List<Wish>, dreams: List<Dream> }

fn Room.secrets_of(self, who: Traveler) -> Secrets {
  Secrets { wishes: @wishes.of(who), dreams: @dreams.of(who) }
}

// What one player's screens are made from. They take the turn, and the dreams that have arrived,
// from here, since only `Room.view` decides those.
pub type View {
  pub readonly who: Traveler,
  pub readonly names: Pair<Text>,
  pub readonly game: Game,
  pub readonly ending: Ending?,  // worked out once, since it takes a search
  pub readonly turn: Int,        // the last to have begun, from 1 to 7
  pub readonly own: Secrets,
  pub readonly partners: Secrets?,           // none until the game is over
  pub readonly arrived_dreams: List<Dream>,  // the partner's, from the turns before this one
}
  claim @turn == last_turn_begun(@game, @ending)

// A paradox on a turn's last move finishes that turn, but the next never begins.
fn last_turn_begun(game: Game, ending: Ending?) -> Int {
  if ending is none { game.turns_finished() + 1 } else { game.last_turn_played() }
}

pub fn View.partner_name(self) -> Str { @names.of(@who.partner()) }

// As far as the reader may know: a partner's dream is secret, and isn't counted, until it arrives.
pub fn View.dreams_left(self, who: Traveler) -> Int {
  max_dreams - if who == @who { @own.dreams.size } else { @arrived_dreams.size }
}

// Returns none until both seats are taken.
pub fn Room.view(self, who: Traveler) -> View? {
  claim (result is none) == (@free_seat() is not none)
  claim if result is some(view) {
    view.who == who
      and view.game == @game
      and view.ending == @game.ending()
      and view.own == Secrets { wishes: @wishes.of(who), dreams: @dreams.of(who) }
  }

  // **Private until the game is over,** apart from the dreams of the turns that are finished.
  claim if result is some(view) {
    partner = who.partner()
    if @game.ending() is none {
      view.partners is none
        and view.arrived_dreams == @dreams_up_to(partner, @game.turns_finished())
    } else {
      view.partners == Secrets { wishes: @wishes.of(partner), dreams: @dreams.of(partner) }
    }
  }

  ending = @game.ending()
  turn = last_turn_begun(@game, ending)
  View {
    who,
    names: Pair { forward: (try @seats.forward).name, backward: (try @seats.backward).name },
    game: @game,
    ending,
    turn,
    own: @secrets_of(who),
    partners: if ending is none { none } else { @secrets_of(who.partner()) },
    arrived_dreams: @dreams.of(who.partner()).filter(dream => dream.turn(who.partner()) < turn),
  }
}

spec fn Room.dreams_up_to(self, dreamer: Traveler, turn: Int) -> [Dream] {
  @dreams.of(dreamer).filter(dream => dream.turn(dreamer) <= turn)
}

// The rooms are the same, except perhaps for what the reader's partner wishes, and what they've
// dreamed after that turn.
pub spec fn Room.is_twin_of(self, other: Room, reader: Traveler, turn: Int) -> Bool {
  @seats == other.seats
    and @game == other.game
    and @last_used == other.last_used
    and @wishes.of(reader) == other.wishes.of(reader)
    and @dreams.of(reader) == other.dreams.of(reader)
    and @dreams_up_to(reader.partner(), turn) == other.dreams_up_to(reader.partner(), turn)
}
