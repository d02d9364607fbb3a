// Plays twin games over real connections, and compares every byte that one of the players is sent.
import random
import server/scenarios { write_bytes }
import ./calendar { Pair }
import ./commands { Topic }
import ./game { Game }
import ./keepsakes { all_deeds }
import ./samples

with scenarios

const codes: [Str] = ["real", "twin"]

// Sends to the same seat of both games, and returns what each is told, less its own key.
fn send(who: Traveler, lines: Str) -> List<Text> {
  codes.map(code => {
    key = key_to(code, who)
    write_bytes(key, lines.replace("KEY", key), 1s).bytes().utf8_lossy().replace(key, "KEY")
  })
}

fn are_alike(told: [Text]) -> Bool { told[0] == told[1] }

test "until the game is over, nothing that a player is sent depends on their partner's wishes" {
  set_time_limit(120s)
  (reader, seed) = (each(Traveler.all), u64(each(0..4)))
  deal = wishes.deal(seed)
  others = wishes.deal(seed + 100).wishes.of(reader.partner())
  deals = [deal.wishes, Pair.from(reader, deal.wishes.of(reader), others)]
  questions =
    Topic.all.map(topic => "{topic.name}\n").join("") + "help\nrules\nnew Cy\nfind teapot\n"

  scenarios.run(
    () => serve_games(codes, deals),
    () => {
      expect are_alike(send(reader, "resume KEY\n"))
      expect not are_alike(send(reader.partner(), "resume KEY\n"))

      var rng = random.new(seed), mirror = Game()
      while mirror.ending() is none {
        answers = send(reader, questions)
        expect are_alike(answers) and answers[0].contains("Your wishes")

        // Some moves are out of turn, refused or warned of.
        var move = samples.next_move(mirror, deal.solution)
        if rng.chance(0.05 * F64(seed)) { move.deed = all_deeds[rng.below(all_deeds.size)] }
        if rng.chance(0.1) { move.who = move.who.partner() }
        mirror.play(move.who, move.deed) catch _ {}

        replies = send(move.who, samples.line_for(move.deed) + "\n")
        told = if move.who == reader { replies } else { send(reader, "") }
        expect are_alike(told) == (mirror.ending() is none)
      }
    },
  )
}
