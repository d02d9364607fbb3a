# Notes

## Open questions about the spec
- **Do keepsakes travel with the partner who goes backward?** Taken as no. Keepsakes follow the calendar, and both partners live each day from morning to evening. So the Sunday partner may use a thing first, and arrange to have had it afterward.
- **Does a paradox end the game?** Taken as yes, and both lose.
- **What if two events could each still happen, but not both?** Neither is yet the specific event that can't happen, so no paradox is declared until one of them is.

## Rules that must always hold
1. What I've recorded is never changed by a later turn, mine or my partner's.
2. No keepsake is in two places at the same moment of the calendar.
3. We only lose to a paradox when a recorded event can't happen, however we'd fill the hours that are left, and we're told which event.
4. If we finish the week without a paradox, everything that we recorded really happened.
5. My partner doesn't see my wishes until the game is over, and nobody else can play my part.
6. The wishes that we're dealt can all come true in one week.
7. We're never stuck: until the game is over, one of us can move.
