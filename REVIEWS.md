# Reviews

## 2027-01-08, at 99fac93

One small bug, in wording. I found none in the rules, in `status`'s hours or in saving.

### Bug: four deeds are told to the player with "I", "my" or "our"

Ann types `new Ann`, Bo joins, and both `wait` in every hour. The reply to a deed speaks to the player, so it should say "you" and "your" throughout. Three of this game's replies don't, and a fourth comes when anyone uses the camera.

| Input | The right answer | What the server said |
|-|-|-|
| Ann, Wednesday evening: `wait` | You thought you heard the gate. | You thought I heard the gate. |
| Bo, Tuesday evening: `wait` | You dried your shoes by the stove. | You dried my shoes by the stove. |
| Ann, Sunday evening: `wait` | You saw a lamp in your window. | You saw a lamp in our window. |
| Bo, Sunday evening: `use camera` | You photographed your two chairs with the camera. | You photographed our two chairs with the camera. |

The first two are the plainest, since they read as if someone else had heard the gate, or owned the shoes. The record isn't affected, and the same words are right in a diary and in the final story, which say "I".

### For the owner to decide

I saw each of these on the built server.

1. **Should the list of what I still have to do include using a keepsake?** Bo types `mend locket` on Sunday morning, and again on Saturday morning. He now has to use it on Saturday, but `look` lists only "find or receive the locket before Saturday morning". If he trusts that and waits twice, it costs a deja vu. Neither `help` nor NOTES.md says that the list can be incomplete.
2. **Should `status` give my partner's true count of dreams?** This is the open question in NOTES.md. After Bo dreams twice on Sunday, he's told that he has "no dreams left", while Ann is told that he "has 2 dreams left". The ticket makes no such exception, but the true count would break rule 13.
3. **Should lines that were sent ahead still be played after a deja vu?** Ann owes a handover on Sunday evening, and pastes six `wait`s that morning. The last four all land in the evening, spend the three warnings and lose the game, before she can read any warning. You've accepted that such lines are played in the hours that follow, but that rule doesn't mention this.
4. **Is ʼ (U+02BC) an apostrophe?** Марʼяна, as Ukrainian is often typed, may join Мар'яна, and OʼNeil may join O'Neil. NOTES.md counts only ' and ’, and Unicode calls this one a letter. But README.md says that the kind of apostrophe makes no difference.
5. **Is a seat still to be lost if the reply to `join` never arrives?** You've accepted this already. Bo's next `join` gets "That game already has its two players.", and Ann's week begins with a partner who can never move.

### What I tried

- 760 random games on the built server, against a model written for this review: 488 paradoxes, 272 finished weeks, and 125 kills and restarts in mid-game. It compared both players' `status` before every move, the dreams in `diary`, the hour and keepsake of each paradox, and the score. It didn't model Thursday's hands, or the deja vu for too few hours.
- Strangers with a code or a wrong key, four connections dreaming for one seat while the partner moves, lines sent ahead, half-closed connections, and the server's own help piped back to it.
- Twenty pairs of names in several scripts, invalid UTF-8, lines of 255 to 257 bytes, and the limit on new games. The longest search known took a tenth of a second.
- A store that was cut short, emptied, removed, damaged, replaced while in use, reached through a link, or opened by two servers. Each time the server kept every move, refused to start, or logged that it had dropped a torn end.
- Not tried: the timeouts, removal after 30 days, a full server, and the slowing of wrong codes, which needs a public address.

## 2027-01-08, a second review, at bab1752

One more small bug, which shows only once a game is lost. I found none in the rules or in saving. The bug above is still there.

### Bug: after a paradox on a turn's last move, `diary` opens a day that was never reached

Ann starts on Monday and Bo on Sunday, and every hour that isn't mentioned is a `wait`. On Thursday, Bo types `find locket` in the morning and `give locket` in the evening. That evening Ann types `wait` four times, and the fourth causes a paradox. Each then types `diary`.

- **The right answer** is "You haven't reached a day that Bo lived first.", and likewise for Bo. `help` says that `diary` has the pages "that you've reached", and the game ended on Thursday. Rule 16 treats the next turn as never having begun.
- **The server** gives Ann "From Bo's diary for Friday:", and Bo "From Ann's diary for Wednesday:", each with its three lines. Ann gets the right answer if the paradox comes on Thursday afternoon.

No secret is lost, since the final story has already told those days.

### For the owner to decide

I saw each of these on the built server.

1. **Should `look` list what I still have to do while I wait?** `help` says that it shows "what you still have to arrange", "At any time". Bo types `receive flute` on Sunday morning and finishes the day. His `look` is then only the heading and "(Waiting for Ann.)". NOTES.md says that hands are hidden while waiting on Thursday, but nothing of the list or of the other days.
2. **Should the list say that my partner has to mend a keepsake?** This widens question 1 above. Bo types `use flute` on Sunday morning. On Saturday morning his whole list is "find or receive the flute before Sunday morning", but `find flute` costs a deja vu, since there's no time for Ann to mend it and hand it back. Every wish to use a keepsake is for one that only the partner can mend.
3. **Should players be told that a game lasts 30 days?** `help`, `rules` and the greeting don't mention it. When a game is removed, a player who is connected gets only "No game here has that code or key.", as for a mistyped key.
4. **Should expired games be removed sooner?** NOTES.md says 30 days. But none goes in a server's first hour, and then only 10,000 went. Started on 100,000 games that were all 31 days old, it answered `new Ann` with "This server has no room for another game.", and had room an hour later.

### What I tried

- 1,684 random games on the built server, against a new model with its own search: 357 paradoxes and 1,327 finished weeks. It checked 20,399 of Thursday's screens, each refusal's reason, each deja vu (108 were for too few hours), the diary's clues, and where each keepsake ended up. In finished weeks, every "You have" was true, and every task on a list had been needed.
- A full server of 100,000 games, which refused the next, restarted in under a second, and lost none of 6,000 games played beside 8,000 idle players. No `new` took a tenth of a second. Also `new` from 90,000 addresses.
- Removal, by running the built server for an hour on a store that a scratch build had backdated. Games with a fresh move stayed, even across a kill.
- The timeouts of five and ten minutes, in real time. Writes that fail as on a full disk: the player was warned, and play went on once there was room.
- A client that never reads, one address that holds every connection, and lines with a byte order mark, telnet's codes, odd spaces or odd endings.
- Not tried: the timeout of two hours, and the slowing of wrong codes, which needs a public address. The project's tests simulate both.
