// Plays twin games over real connections, and compares every byte that one of the players is sent.
import random
import server/scenarios
import ./calendar { Pair }
import ./commands { Topic }
import ./drawn
import ./game { Game }
import ./players { key_to, receive, send, serve_games }
import ./samples

with scenarios

const codes: [Str] = ["real", "twin"]

// Takes a seat, on a connection that's named by its key. Returns what's told, less the key.
fn take_seat(code: Str, who: Traveler) -> Text {
  key = key_to(code, who)
  send(key, "resume {key}").replace(key, "KEY")
}

const questions: Text =
  Topic.all.map(topic => "{topic.name}\n").join("") + "help\nrules\nnew Cy\nfind teapot"

fn are_alike(told: [Text]) -> Bool { told[0] == told[1] }

test "until the game is over, nothing that a player is sent depends on their partner's wishes" {
  set_time_limit(120s)
  (reader, seed) = (each(Traveler.all), u64(each(0..4)))
  deal = wishes.deal(seed)
  others = wishes.deal(seed + 100).wishes.of(reader.partner())
  deals = [deal.wishes, Pair.from(reader, deal.wishes.of(reader), others)]

  scenarios.run(
    () => serve_games(codes, deals),
    () => {
      expect are_alike(codes.map(code => take_seat(code, reader)))
      expect not are_alike(codes.map(code => take_seat(code, reader.partner())))

      // Some moves are out of turn, refused or warned of.
      for step in drawn.game(seed, drawn.Habits { straying: 0.05 * F64(seed) }) {
        answers = codes.map(code => send(key_to(code, reader), questions))
        expect are_alike(answers) and answers[0].contains("Your wishes")

        :deed(deed) = step.move else panic("nobody dreams in these games")
        replies = codes.map(code => send(key_to(code, step.who), samples.line_for(deed)))
        told = if step.who == reader {
          replies
        } else {
          codes.map(code => receive(key_to(code, reader)))
        }

        expect are_alike(told) == (step.after.game.ending() is none)
      }
    },
  )
}

// Deals until none of a traveler's wishes is one of these.
fn unlike(wished: [wishes.Wish], who: Traveler) -> List<wishes.Wish> {
  var rng = random.new(0)
  loop {
    others = wishes.deal(u64(rng.below(1 << 30))).wishes.of(who)
    if others.all(wish => not wished.has(wish)) { return others }
  }
}

// The dreamer's other wishes differ in "twin", and in "waited" they all do, and there's no dream.
test "a dream shows nothing until it arrives, and then nothing of the other wishes" {
  set_time_limit(120s)
  (dreamer, turn) = (each(Traveler.all), each(1..=6))
  (reader, at) = (dreamer.partner(), turn % 3)
  dream_time = dreamer.time_after((turn - 1) * 3 + turn / 2 % 3)
  dealt = wishes.deal(u64(turn)).wishes
  others = unlike(dealt.of(dreamer), dreamer)
  var twins = copy others
  twins[at] = dealt.of(dreamer)[at]

  games: [Str] = ["real", "twin", "waited"]
  deals = [dealt.of(dreamer), twins, others].map(own => Pair.from(dreamer, own, dealt.of(reader)))
  scenarios.run(
    () => serve_games(games, deals),
    () => {
      for game in games {
        for who in Traveler.all { _ = take_seat(game, who) }
      }

      var mirror = Game()
      loop {
        move = samples.next_move(mirror, mirror.week)
        mirror.play(move.who, :wait)
        if mirror.ending() is not none { return }

        is_dream = move.who == dreamer and move.time == dream_time
        told = games.map(game => {
          line: Text = if is_dream and game != "waited" { "dream {at + 1}" } else { "wait" }
          reply = send(key_to(game, move.who), line)
          (if move.who == reader { reply } else { "" }) + send(key_to(game, reader), questions)
        })

        expect told[0] == told[1]
        expect (told[0] == told[2]) == (mirror.turns_finished() < turn)
      }
    },
  )
}
