# Your Yesterday, My Tomorrow

This is a cooperative game for two people who live the same week in opposite directions. They find, mend, use and give keepsakes to make their private wishes come true, and must leave one consistent history. The program is a TCP server, and any line-by-line client, such as `nc`, will do to play it.

## A first game

Build the server and start it. It prints `listening on 127.0.0.1:7000`, and a few notes about its data folder and backups.

    stet build
    tmp/main --listen 127.0.0.1:7000

Ann connects from a second terminal, and starts a game. Below, `$` marks a shell command and `»` marks a line that a player types. Neither mark is typed.

    $ nc 127.0.0.1 7000
    YOUR YESTERDAY, MY TOMORROW
    A game for two who live the same week in opposite directions.
    Type new NAME to start a game, join CODE NAME to join one, or help.
    » new Ann
    Keep this line to yourself. It brings you back if you're disconnected:
      resume 9803b21dc5-587ef7bf5d17e47db9668c2bf1960c9c
    The week begins when your partner connects and types:
      join 9803b21dc5 NAME

Bo connects from a third terminal, joins with the code that Ann was given, and spends his first hour. Each `…` stands for lines that are left out here.

    $ nc 127.0.0.1 7000
    …
    » join 9803b21dc5 Bo
    …
    Your wishes, which Ann can't see:
      1. to use the harmonica on Friday
      2. to give Ann the camera, mended, on Sunday
      3. to have the fiddle, mended, when Sunday ends
    Dreams left: 2.

    === Turn 1 of 7: Sunday ===
    Today's the day: you wish to give Ann the camera, mended, on Sunday.
    > Sunday morning. What do you do?
    » use flute
    You played a half-remembered lullaby on the flute.
    > Sunday afternoon. What do you do?

Ann's week began when Bo joined, and she spends her first hour too.

    …
    === Turn 1 of 7: Monday ===
    > Monday morning. What do you do?
    » find flute
    You found the flute at the bottom of the linen chest.
    > Monday afternoon. What do you do?

Bo has played the flute on Sunday, so Ann will have to mend it and give it to him before then.

The code, the `resume` keys and the wishes are different in every game. A "Today's the day" line comes only for a player who has a wish for that day. Everything else is as shown.

To start on Sunday instead, Ann would type `new Ann sunday`. Each player's `resume` line brings them back after a disconnection or a restart. `help` lists the commands, and `rules` explains the game.

## How to play

One partner starts on Monday and the other on Sunday. A turn is a day each, with one deed for its morning, its afternoon and its evening.

| Deed | What it does |
|-|-|
| `find flute` | Takes one of the six keepsakes from its hiding place. It's always found broken. |
| `mend flute` | Makes it whole. Each partner can mend only three of them. |
| `use flute` | Needs it whole, and wears it out again. |
| `give flute`, `receive flute` | The two halves of a handover, which must be in the same hour. |
| `wait` | Lets the hour go by. |
| `dream 1` | Spends the hour on your first wish, so that your partner can help. Likewise `dream 2` and `dream 3`. |

Keepsakes follow the calendar. On a day that you reach first, you may record anything that could still be made true, so Bo can receive the flute on Friday before anyone has found it. When Ann reaches Friday, she has to make it so, and this is all that she's told:

    === Turn 5 of 7: Friday ===
    From Bo's diary for Friday:
      morning    "I wandered through the market."
      afternoon  "I ate plums on the quay."
      evening    "You put something that smelled of lavender into my hands."

Two keepsakes smell of lavender, so she has to work out which one Bo means.

### Thursday

Only on Thursday, which the partners live together, do they see what the other has and needs. Its screen shows one moment, the start of the hour that the reader has come to:

- A partner has a keepsake if the last thing that either has recorded of it, before that moment, leaves it in their hands. One recorded half of a handover counts as the whole.
- They also have a keepsake that they're recorded as mending, using or giving in the hour that then begins.
- A partner "is looking for" a keepsake when they don't have it, and their next recorded deed with it is to mend, use or give it.

Nothing else is shown, not even when or how someone came by a keepsake. The Sunday partner may yet find a keepsake earlier in the week, and Thursday can't know that. So hands that look empty may turn out not to have been.

### Your list of tasks

Until the game is over, even while you wait, `look` lists what you still have to do for your own story to hold, in the order of the deadlines:

| Your deed | Is listed, until an earlier deed of yours explains it, as |
|-|-|
| Using a keepsake that you don't have, and that only your partner can mend | receive the flute from Ann, mended, before Sunday morning |
| Any other mending, using or giving of one that you don't have | find or receive the locket before Sunday morning |
| Using one that you can mend, and haven't mended since you last used it | mend the locket before Sunday morning |
| Mending one, when your deed with it just before, by the calendar, is a mend too | use the locket before Sunday morning |
| Receiving one that you have already | give away the locket before Sunday morning |

The list goes by your own deeds alone. It doesn't foresee what your partner must do with a keepsake, or whether they have time, and it leaves out the handovers that they've recorded. So you can follow it and still meet a deja vu, which is explained below.

### Wishes and dreams

Each player has three wishes, and none can come true without the partner. Your partner doesn't see yours until the game is over, except in dreams that have arrived. You have two dreams a game, each of a different wish, and none in turn 7. A dream arrives when the next turn begins, even if it was dreamed on Thursday:

    === Turn 2 of 7: Saturday ===
    You dreamed that Ann used something made of walnut on Saturday.

The day is the wish's. The clue goes by the hour of the dream: the keepsake's material in the morning, its mark in the afternoon and its scent in the evening. `diary` keeps the dreams that have reached you, and `wishes` says how many you have left. A dream obliges nobody. For every other rule it's a `wait`, so it breaks a handover that's owed, and one that deja vu stops isn't spent. Granting all six wishes can take luck, since only two of a player's three can be made known.

### Deja vu, and how a game ends

When a recorded event can no longer happen, the server names it as a paradox, and both lose. But the first three times that either would doom the week, *deja vu* warns them instead, and they choose again. The two share those three warnings. A pair that finishes is scored on its six private wishes. Either way, the server prints the week from both points of view, and the history of every keepsake.

Lines that you send ahead are played even after a deja vu, so one paste can spend every warning and lose the game.

### Where you both stand

`status` says where you both stand, at any time and at no cost. Your partner isn't told that you asked.

    Turn 2 of 7.
    You have come to Tuesday afternoon, and have 1 dream left.
    Bo has finished Saturday, and has 2 dreams left.
    The two of you have 3 warnings left.

A player has come to the next hour that they haven't recorded, even on Thursday when the other has to lead it. A dream is secret until it arrives, so your partner's count goes down only then.

### Names

A name is one word of up to 20 characters, in any script, like Zoë, O'Neil, Anne-Marie or प्रिया. Partners need different names, and capitals, the encoding of an accent or the kind of apostrophe don't make a difference: ' (U+0027), ’ (U+2019) and ʼ (U+02BC) count as one. An accent does make one, so Zoe may join Zoë. Letters that only look alike aren't caught: Sam with a Cyrillic а may join Sam. Players in different games may share a name.

## Running a server

Games are saved in `data`, or in the folder that `--data` names. The server holds 100,000 games, each for at least 30 days after its last move, and one address may start 200 a day. The connection isn't encrypted.

The server is for strangers, but isn't meant to withstand a determined attacker. Seventeen addresses that each start their 200 games a day can keep it full, and one address that floods it with connections can delay everyone's moves.

## What's proved, and what's only tested

`stet prove` checks the proofs, and `stet test --scripts` runs the tests.

In short, it's proved that a recorded event never changes, that no keepsake is in two places in a week that ends without a paradox, and that a paradox is declared exactly when a recorded event can't happen. The proofs are about the game as it's stored, and each player's *view*: the facts that their screens are made from. Reading commands, printing screens and the connections are only tested.

The proofs take the store's tables and SHA-256 on trust. Most are about calls that return, so they don't rule out a panic, or a search that outruns a connection's limits.

Many tests compare the game with a *slow model*, which is a second, simple version of the rules. Paradoxes, the search for a way to finish the week and the scoring of wishes are compared with it as well as proved, on all six keepsakes, in case a claim shares a mistake with the code.

### The record

These are proved:
- An hour's deeds can do to a keepsake just what the table of deeds says, for all six. The other proofs rest on that.
- A move never changes a recorded event. It writes nothing but the mover's own deed, in the hour that they've come to. A refused move changes nothing.
- If a game ends without a paradox, every hour is written, and every event happens when the week is played through from Monday.
- In such a week no keepsake is in two places. Going by each partner's own deeds, they never both have it at once, and both accounts agree with the keepsake's history.
- On Thursday, no keepsake is counted as in both partners' hands, and any that has a deed recorded earlier in the week is in someone's. If the week is then finished without a paradox, they really had it at that moment.

These are only tested:
- The right partner mends each keepsake, and turns come in the right order.
- Thursday's screens show exactly what its rules say, including what a partner is looking for.

### Paradoxes and deja vu

These are proved:
- A game ends in a paradox exactly when a recorded event can't happen. That means that no way of filling the unwritten hours allows both it and all that's done to its keepsake before it.
- The paradox is the earliest such event in the calendar. A week that could still be made consistent is never lost.
- In a player's own hour, a deed that can be done is accepted. One that can't is refused, unless it counts as breaking a handover that's owed.
- While a deja vu is left, an accepted deed costs one exactly when the week could no longer be finished with it. Otherwise it's recorded. So a pair who follow any consistent plan are never refused a deed in its hour, and never warned.
- Until the game ends, one partner can always move. No move causes a paradox while a deja vu is left.

These are only tested:
- A refusal gives the right reason.
- The search stays within a connection's time and memory. The built server is given the longest search known, of 84,000 worlds. The widest that there could be, of 235,329, is run under a connection's memory limit.

### Wishes and dreams

These are proved:
- Each player of a new game has a wish of each kind, and one complete, consistent week grants all six. The dealer draws weeks until one will do, and it isn't proved that it stops.
- In a consistent week, a wish counts as granted exactly when the keepsake's history bears it out.
- Until the game is over, a player's view tells them nothing of their partner's wishes, except in dreams that have arrived. It doesn't tell them whether the partner has dreamed or waited in this turn. Nor does a refusal of their own deed or dream. They might still guess something from timing, or from their own wishes, which are dealt from the same week.
- A dream is accepted exactly when a wait would be, it isn't turn 7, the wish hasn't been dreamed of, and the player has had fewer than two. A refused one changes nothing.
- An accepted dream does just what a wait does to the record, the deja vus and the ending.
- Unless deja vu stops it, a dream is stored with its hour and the wish whose number was given. No other move adds a dream, and no player has more than two.
- A dream isn't in the partner's view before the next turn begins, unless the game is over.

These are only tested:
- A connection is sent nothing that gives a wish or a dream away. The tests play twin games, and compare all that one player is sent, byte for byte.
- A dream is told as soon as the next turn begins, and in the right words. It doesn't arrive if its turn's last move causes a paradox.
- The marks on wishes and the count of dreams left are right, and a game with dreams has the same score as that game with waits.

### Tasks, the diary and status

These are proved:
- No task is needless. However the week is finished without a paradox, the player does each task on their list before its deadline, in an hour that they had yet to record.
- A page of the partner's diary is open exactly when they lived that day first, and its turn has begun. Once the game is over, a turn counts as begun only if someone recorded an hour of it.
- The hour that a player has come to is the first that they haven't recorded. Their next deed is recorded in that hour, whatever their partner does meanwhile.
- A player counts as having finished the day exactly when all of its hours are recorded, and never while they have an hour to play.

These are only tested:
- `look` and `resume` show the whole list of tasks, which depends only on the player's own deeds.
- The list leaves nothing out. This is tried for all that the Sunday partner can do with one keepsake in two days, given a partner who has time to help.
- `status` changes nothing and isn't told to the partner. Its four lines are right, including which day is this turn's.
- The wording is right in tasks, hints, diary pages, the paradox's name, and the final story with its score.

### Seats and stored games

These are proved:
- A key opens only the seat that it was made for, and a newcomer can't take a seat that's filled. Starting or joining a game changes no other.
- Whoever joins with a game's code gets its free seat, under the name that they gave, unless that's their partner's name. A refused join changes no game.
- A move is saved only for the player whose key it came with, in the hour that they were asked about, and leaves every other game alone. Once both are seated, such a move does just what the game's rules say. The server has no other way to make a move.
- Five rules hold for every change to the store, and are also checked on every save:
  - A recorded event is never changed.
  - A seated player keeps their name, key and wishes.
  - A dream is never lost or changed.
  - A game is kept for at least thirty days after its last change.
  - Nobody joins a partner of the same name.

These are only tested:
- A connection uses its own key, and is sent its own view. The key that's handed out is random, and leads back to its game.
- The right names are valid, and the right ones count as the same. None is invisible or can control a terminal, and screens print a name as it was typed.
- Too many wrong codes hold up a join, and a refused name isn't a wrong code.
- The server reads commands, serves players who act at once, keeps its limits and removes old games.
- A move that was reported survives a crash or a power failure.
- Games that were saved under earlier rules for names can be resumed and finished. One from before there were dreams resumes with two for each player.

## The code

| In src/ | |
|-|-|
| calendar, keepsakes, history | The week, what deeds do, and the record |
| paradox, foresight, world | Which event can't happen, and whether the week can still be finished |
| game, wishes, refusal | Turns, deja vu, endings, the deal, and reasons to refuse a line |
| dreams | What a dream is, and when one is refused |
| meeting | Who has and needs what on Thursday |
| names, rooms, state | What a player may be called; seats, keys and each player's view; and the store |
| narration | A player's screen, their news and `status` |
| diary, hands, task_list, wish_list, keepsake_table | The parts of a screen |
| chronicle, manual, wording | The story of the week, the help, and the words for deeds and wishes |
| secrecy, proofs/foresight, proofs/tasks | Proofs that wishes and dreams stay secret, that the search is right, and that no task is needless |
| commands, lobby, talk, main | The connection and the server |
| model.tests | The slow model |
| samples.tests, drawn.tests, players.tests | Helpers that write out a week, draw a random game, and play over a server's connections |
| Every other .tests file | The tests of the subject that it's named for |

test/crowd.py plays many games at once on the built server. test/old_stores has data folders that earlier servers wrote, which src/old_stores.tests opens.
