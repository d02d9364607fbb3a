// Plays twin games, and compares what one of the players is told in each.
import random
import server/scenarios
import ./calendar { Pair }
import ./commands { Topic }
import ./drawn
import ./game { Game }
import ./narration { news, opening }
import ./players { key_to, receive, send, serve_games }
import ./samples { view_of }

with scenarios

test "however a game is played, a player's screens are the same if their partner has no wishes" (
  seed: u64,
  reader: Traveler,
) {
  set_time_limit(120s)
  steps = drawn.game(seed, drawn.wayward)
  var twin = samples.seated(Pair.from(reader, view_of(steps[0].before, reader).own.wishes, []))
  for step in steps {
    earlier_twin = copy twin
    expect drawn.try_move(edit twin, step.who, step.move) == step.refusal
    if step.refusal is not none { continue }

    (before, twin_before) = (view_of(step.before, reader), view_of(earlier_twin, reader))
    expect opening(before) == opening(twin_before)
    if step.after.game.ending() is none {
      expect news(before, view_of(step.after, reader)) == news(twin_before, view_of(twin, reader))
    }
  }
}

// ## Over real connections, comparing every byte

const codes: [Str] = ["real", "twin"]

// Takes a seat, on a connection that's named by its key. Returns what's told, less the key.
fn take_seat(code: Str, who: Traveler) -> Text {
  key = key_to(code, who)
  send(key, "resume {key}").replace(key, "KEY")
}

const questions: Text =
  Topic.all.map(topic => "{topic.name}\n").join("") + "help\nrules\nnew Cy\nfind teapot"

fn are_alike(told: [Text]) -> Bool { told[0] == told[1] }

test "until the game is over, nothing that a player is sent depends on their partner's wishes" {
  set_time_limit(120s)
  (reader, seed) = (each(Traveler.all), u64(each(0..4)))
  deal = wishes.deal(seed)
  others = wishes.deal(seed + 100).wishes.of(reader.partner())
  deals = [deal.wishes, Pair.from(reader, deal.wishes.of(reader), others)]

  scenarios.run(
    () => serve_games(codes, deals),
    () => {
      expect are_alike(codes.map(code => take_seat(code, reader)))
      expect not are_alike(codes.map(code => take_seat(code, reader.partner())))

      // Some moves are out of turn, refused or warned of.
      for step in drawn.game(seed, drawn.Habits { straying: 0.05 * F64(seed) }) {
        answers = codes.map(code => send(key_to(code, reader), questions))
        expect are_alike(answers) and answers[0].contains("Your wishes")

        :deed(deed) = step.move else panic("nobody dreams in these games")
        replies = codes.map(code => send(key_to(code, step.who), samples.line_for(deed)))
        told = if step.who == reader {
          replies
        } else {
          codes.map(code => receive(key_to(code, reader)))
        }

        expect are_alike(told) == (step.after.game.ending() is none)
      }
    },
  )
}

// Deals until none of a traveler's wishes is one of these.
fn unlike(wished: [wishes.Wish], who: Traveler) -> List<wishes.Wish> {
  var rng = random.new(0)
  loop {
    others = wishes.deal(u64(rng.below(1 << 30))).wishes.of(who)
    if others.all(wish => not wished.has(wish)) { return others }
  }
}

// The dreamer's other wishes differ in "twin", and in "waited" they all do, and there's no dream.
test "a dream shows nothing until it arrives, and then nothing of the other wishes" {
  set_time_limit(120s)
  (dreamer, turn) = (each(Traveler.all), each(1..=6))
  (reader, at) = (dreamer.partner(), turn % 3)
  dream_time = dreamer.time_after((turn - 1) * 3 + turn / 2 % 3)
  dealt = wishes.deal(u64(turn)).wishes
  others = unlike(dealt.of(dreamer), dreamer)
  var twins = copy others
  twins[at] = dealt.of(dreamer)[at]

  games: [Str] = ["real", "twin", "waited"]
  deals = [dealt.of(dreamer), twins, others].map(own => Pair.from(dreamer, own, dealt.of(reader)))
  scenarios.run(
    () => serve_games(games, deals),
    () => {
      for game in games {
        for who in Traveler.all { _ = take_seat(game, who) }
      }

      var mirror = Game()
      loop {
        move = samples.next_move(mirror, mirror.week)
        mirror.play(move.who, :wait)
        if mirror.ending() is not none { return }

        is_dream = move.who == dreamer and move.time == dream_time
        told = games.map(game => {
          line: Text = if is_dream and game != "waited" { "dream {at + 1}" } else { "wait" }
          reply = send(key_to(game, move.who), line)
          (if move.who == reader { reply } else { "" }) + send(key_to(game, reader), questions)
        })

        expect told[0] == told[1]
        expect (told[0] == told[2]) == (mirror.turns_finished() < turn)
      }
    },
  )
}
