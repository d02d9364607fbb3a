# Notes

## Open questions about the spec
None.

## Rules that must always hold
1. What I've recorded is never changed by a later turn, mine or my partner's.
2. No keepsake is in two places at the same moment of the calendar.
3. We only lose to a paradox when a recorded event can't happen, however we'd fill the hours that are left, and we're told which event.
4. If we finish the week without a paradox, everything that we recorded really happened.
5. My partner doesn't see my wishes until the game is over, except in dreams that have arrived, and nobody else can play my part.
6. The wishes that we're dealt can all come true in one week.
7. We're never stuck: until the game is over, one of us can move.
8. No screen shows a keepsake in both partners' hands.
9. If Thursday shows a keepsake in someone's hands, and we finish without a paradox, it was in their hands at that moment of our history.
10. No name that's accepted is invisible, or can control my terminal.
11. A refused name changes nothing. A saved game keeps its names, even those that would now be refused, and can be resumed and finished.
12. My partner and I never have the same name, unless our game was joined before that was refused.
13. Until the game is over, nothing that my partner is sent depends on a wish that I haven't dreamed of, or on a dream that hasn't arrived.
14. Every dream that arrives is true of the wish that I chose. I get two at most, and none is lost or changed, even by a restart.
15. A game with dreams has the same deja vus, ending and score as that game with waits in their place.
16. If a turn's last move causes a paradox, that turn's dreams don't arrive.
17. `status` costs nothing and changes nothing, and my partner isn't told that I asked.
18. The hour that `status` gives for me is the one in which my next deed will be recorded, unless I've finished the day.
19. My list of tasks depends only on my own deeds, and `look` shows all of it until the game is over.
20. `diary` never has a page for a day that I haven't reached. A move that causes a paradox reaches no new day, even if it's the turn's last.
21. `status` counts my partner's dream only once it has arrived.
22. If we finish without a paradox, every task that my list ever showed was done by me before its deadline.

## Other rules that a player would notice
- Keepsakes follow the calendar, and both partners live each day from morning to evening. So the Sunday partner may use a thing first, and arrange to have had it afterward.
- A paradox ends the game, and both lose.
- Two events that can't both happen are no paradox until one of them can't.
- Neither partner starts a day until both have finished the one before. There's no time limit on a move.
- On Thursday the Sunday partner moves first in the morning and the evening, and the Monday partner in the afternoon. Only whoever writes an hour first can start a handover in it.
- On Thursday, half a handover counts as the whole only once its hour is past. So if Ann asks for a locket that nobody has touched, Bo is told to give it, but not that he has it.
- A player who has finished the day is shown their list of tasks just above "(Waiting for Ann.)", on `look` and on `resume`, but not in the reply to the day's last deed. They're shown nobody's hands, even on Thursday.
- On every day but Thursday, "You have" goes by the player's own deeds alone. So does the list of what they still have to do, on every day, so Thursday's may ask them to find or receive a keepsake that they're shown to have.
- A deed that can't itself be done is refused at no cost. But in an hour when a handover is owed, any other deed counts as breaking it, apart from mending what only the partner can mend.
- The three deja vus are shared. Once any is spent, a player who comes back is told how many are left. One is also spent on a deed that would leave too few free hours for all that's recorded.
- If several events can't happen, the paradox names the earliest in the calendar, and within an hour the one that was written first.
- Each player has one wish of each kind: to use a keepsake on a day, to give one mended on a day, and to end the week with one mended. They're numbered in that order. Granting all six can take luck, since only two of a player's three can be made known.
- A refused dream costs nothing, even in an hour when a handover is owed, and the partner is told nothing. It gets the first reason that applies: it isn't `dream 1`, `dream 2` or `dream 3`; whatever a `wait` would be refused with; it's turn 7; that wish has been dreamed of; no dreams are left.
- A dream that deja vu stops isn't spent, and never arrives. One that causes a paradox is recorded.
- The reply to a deed says "you" and "your" throughout. Diaries, `week` and the final story say "I", "my" and "our".
- A dream's hour reads "dozed, and dreamed" in `week`, in the dreamer's diary page and in the final story.
- Dreams stand just under the heading of the turn in which they arrive, in the order dreamed, whenever its screen is shown. From then on, the partner's `diary` ends with them, oldest first.
- A wish that's been dreamed of is marked "(dreamed of)" in its owner's list, and in either ending, whether or not the dream arrived. Until the game is over, the list ends with the number of dreams left.
- A game that was saved before there were dreams has two for each player.
- `status` isn't wrapped, and has my line before my partner's. It counts dreams even in turn 7, when they can't be used.
- Without a seat or a partner, `status` gets what `look` gets. Once the game is over, it gets what a deed gets.
- A deed is for the hour of the last prompt that the server wrote before reading it, and isn't recorded if the game has moved on from there. So a line that's sent ahead is played in the hour that follows, even on a new day.
- A name begins with a letter. It may have combining marks, each after a letter or another mark, and an apostrophe (' or ’) or a hyphen between a letter or mark and a letter. It has at most 20 code points as typed, and is printed as typed.
- ʼ (U+02BC) is an apostrophe only when names are compared. Otherwise it's a letter, as Unicode says, so it may stand anywhere in a name.
- A name has nothing that Unicode calls default ignorable. It also needs a letter other than the two blank hieroglyphs, U+13441 and U+13442, which are invisible without being default ignorable.
- Capitals go by Unicode's rules or by Turkish ones, so STRAUSS can't join Strauß, nor IŞIK Işık, but Sila may join Sıla.
- In `new` or `join`, a name with a space in it gets the rule for names. So does a mistyped day, as in `new Bo friday`.
- A refused name leaves the connection open and the invitation good. It isn't counted as a wrong code, and the waiting partner is told nothing. A `join` is checked for a valid name, then for its code, then for a free seat, and last for the partner's name.
- Capitals don't matter in anything but a name, and "the" may come before a keepsake.
- A mistyped line leaves the connection open. It's closed after a wrong code or key, a line of over 256 bytes or that takes five minutes to arrive, or silence for ten minutes (two hours with a seat).
- After 30 wrong codes, a public address gets one try at joining every two seconds. Keys aren't slowed.
- A seat may have several connections. A lost key can't be replaced, even if the connection dropped before the reply to `join` arrived.
- A game is kept for at least 30 days after its last move, and may be removed at any time after that, with no notice to its players. The server holds 100,000 games, and one address may start 200 a day, counted afresh at a restart.
- The server is for strangers, but isn't meant to withstand a determined attacker.
