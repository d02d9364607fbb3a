# Notes

## Open questions about the spec
None.

## Rules that must always hold
1. What I've recorded is never changed by a later turn, mine or my partner's.
2. No keepsake is in two places at the same moment of the calendar, and no screen shows one in both partners' hands.
3. We only lose to a paradox when a recorded event can't happen, however we'd fill the hours that are left, and we're told which event.
4. If we finish the week without a paradox, everything that we recorded really happened. A keepsake that Thursday showed in someone's hands was in them at that moment, and I did every task that my list ever showed before its deadline.
5. Until the game is over, nothing that my partner is sent depends on a wish that I haven't dreamed of, or on a dream that hasn't arrived. That includes the count of my dreams in their `status`.
6. Nobody else can play my part.
7. The wishes that we're dealt can all come true in one week.
8. We're never stuck: until the game is over, one of us can move.
9. No name that's accepted is invisible, can control my terminal, or is the same as my partner's. A refused name changes nothing.
10. A saved game keeps its names, even those that would now be refused, and can be resumed and finished.
11. Every dream that arrives is true of the wish that I chose. I get two at most, and none is lost or changed, even by a restart.
12. A game with dreams has the same deja vus, ending and score as that game with waits in their place.
13. `diary` never has a page for a day that I haven't reached. A move that causes a paradox begins no new turn, even if it's the turn's last, so no day is reached and that turn's dreams don't arrive.
14. `status` costs nothing and changes nothing, and my partner isn't told that I asked. The hour that it gives for me is the one in which my next deed will be recorded, unless I've finished the day.
15. My list of tasks depends only on my own deeds, and `look` shows all of it until the game is over.

## Other rules that a player would notice

### Turns and deeds
- Both partners live each day from morning to evening, and neither starts a day until both have finished the one before. There's no time limit on a move.
- On Thursday the Sunday partner moves first in the morning and the evening, and the Monday partner in the afternoon. Only whoever writes an hour first can start a handover in it.
- A deed is for the hour of the last prompt that the server wrote before reading it, and isn't recorded if the game has moved on from there. So a line that's sent ahead is played in the hour that follows, even on a new day.
- In an hour when a handover is owed, any other deed counts as breaking it, apart from mending what only the partner can mend.
- A deja vu is also spent on a deed that would leave too few free hours for all that's recorded. But two events that can't both happen are no paradox until one of them can't.
- If both events of an hour can't happen, the paradox names the one that was written first.

### Wishes and dreams
- Each player has one wish of each kind: to use a keepsake on a day, to give one mended on a day, and to end the week with one mended. They're numbered in that order.
- A refused dream costs nothing, even in an hour when a handover is owed, and the partner is told nothing. It gets the first reason that applies: it isn't `dream 1`, `dream 2` or `dream 3`; whatever a `wait` would be refused with; it's turn 7; that wish has been dreamed of; no dreams are left.
- A dream that deja vu stops never arrives. One that causes a paradox is recorded.
- A dream's hour reads "dozed, and dreamed" in `week`, in the dreamer's diary page and in the final story. Its wish is marked "(dreamed of)" in its owner's list, and in either ending, whether or not the dream arrived.
- Dreams stand just under the heading of the turn in which they arrive, in the order dreamed, whenever its screen is shown. From then on, the partner's `diary` ends with them, oldest first.

### Screens
- The reply to a deed says "you" and "your" throughout, where diaries, `week` and the final story say "I", "my" and "our".
- On every day but Thursday, "You have" goes by the player's own deeds alone. The list of tasks does so on Thursday too, so it may ask them to find or receive a keepsake that they're shown to have.
- A player who has finished the day is shown their list of tasks just above "(Waiting for Ann.)", on `look` and on `resume`, but not in the reply to the day's last deed. They're shown nobody's hands, even on Thursday.
- Once any deja vu is spent, a player who comes back is told how many are left.
- `status` isn't wrapped, and counts dreams even in turn 7. Without a seat or a partner, it gets what `look` gets. Once the game is over, it gets what a deed gets, and `wishes` no longer counts dreams.

### Names
- A name begins with a letter. It may have combining marks, each after a letter or another mark, and an apostrophe (' or ’) or a hyphen between a letter or mark and a letter. ʼ (U+02BC) is a letter here, so it may stand anywhere. A name's length is counted in code points, and it's printed as typed.
- A name has nothing that Unicode calls default ignorable. It also needs a letter other than the two blank hieroglyphs, U+13441 and U+13442, which are invisible without being default ignorable.
- Capitals go by Unicode's rules or by Turkish ones, so STRAUSS can't join Strauß, nor IŞIK Işık, but Sila may join Sıla.
- In `new` or `join`, a name with a space in it gets the rule for names. So does a mistyped day, as in `new Bo friday`.
- A `join` is checked for a valid name, then for its code, then for a free seat, and last for the partner's name. A refused name isn't counted as a wrong code, and the waiting partner is told nothing.

### Connections
- Capitals don't matter in anything but a name, and "the" may come before a keepsake.
- A mistyped line or a refused name leaves the connection open. It's closed after a wrong code or key, a line of over 256 bytes or that takes five minutes to arrive, or silence for ten minutes (two hours with a seat).
- After 30 wrong codes, a public address gets one try at joining every two seconds. Keys aren't slowed.
- A seat may have several connections. A lost key can't be replaced, even if the connection dropped before the reply to `join` arrived.
- Once its 30 days are up, a game may be removed at any time, with no notice to its players. An address's count of new games starts afresh at a restart.
