// Draws whole games for tests to read, a step at a time.
import random
import ./calendar { Traveler }
import ./history { History }
import ./keepsakes { all_deeds }
import ./refusal { Refusal, refusal_in }
import ./rooms { Move, Room }
import ./samples
import ./wishes

// The chance of each way to leave the plan. Once a plan is spoiled its later deeds may be refused,
// and a pair gets past those only by waiting or straying.
pub data Habits {
  dreaming: F64 = 0.0,
  waiting: F64 = 0.0,
  straying: F64 = 0.0,  // any deed at all
}

pub const careful = Habits {}
pub const wayward = Habits { straying: 0.2 }

// One try at a move.
pub data Step { who: Traveler, move: Move, refusal: Refusal?, before: Room, after: Room }

// A game between Ann and Bo, whose plan is the week that would grant their wishes.
pub fn game(seed: u64, habits: Habits) -> List<Step> {
  deal = wishes.deal(seed)
  play_out(samples.seated(deal.wishes), deal.solution, seed, habits)
}

// Plays to the end of the game. Either player may try a move at any time, even out of turn.
pub fn play_out(take start: Room, plan: History, seed: u64, habits: Habits) -> List<Step> {
  var rng = random.new(seed), room = start, steps = List<Step>()
  loop {
    who = Traveler.all[rng.below(2)]
    move = draw_move(edit rng, room, who, plan, habits)
    before = copy room
    refusal = try_move(edit room, who, move)
    steps.push(Step { who, move, refusal, before, after: room })
    if refusal is none and room.game.ending() is not none { return steps }
  }
}

fn draw_move(
  edit rng: random.Rng,
  room: Room,
  who: Traveler,
  plan: History,
  habits: Habits,
) -> Move {
  if rng.chance(habits.dreaming) { return :dream(1 + rng.below(3)) }
  if rng.chance(habits.waiting) { return :deed(:wait) }
  if rng.chance(habits.straying) { return :deed(all_deeds[rng.below(all_deeds.size)]) }
  time = room.game.now(who) else return :deed(:wait)
  :deed(plan.deed(time, who) else :wait)
}

pub fn try_move(edit room: Room, who: Traveler, move: Move) -> Refusal? {
  refusal_in(() => match move {
    :deed(deed) => room.play(who, deed)
    :dream(number) => room.dream(who, number)
  })
}

// Leaves out the refused steps, which are proved to change nothing.
pub fn accepted(steps: [Step]) -> List<Step> { steps.filter(step => step.refusal is none) }

pub fn final_room(steps: [Step]) -> Room { steps[steps.size - 1].after }
