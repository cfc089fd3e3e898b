# Reviews

## 2027-01-09, at beba6c7: no bug found

### For the owner to decide
Each of these is as README.md or NOTES.md says, and was seen on the built server, but could hurt a player.
1. **A school can miss its nearest blocks on a map that nobody has redrawn.** This is NOTES.md's open
   question, which speaks only of winding areas. In year 1 of a new game, order a school at F1 without
   `area`, and then one at E1 with `"area": "nearest"`. In year 5, G1 to J1 are nearer to E1, but stay
   with F3. Swap the orders, and F1 gets those four, though it asked for none. The forecast shows both.
2. **A member can shed a bad record with a new account.** Bo had spent $20,600,000 by year 5, like Ann.
   He deleted his account, signed up as "bo" again, and joined by the same invitation. Year 6 ranked "bo"
   first on cost, at $7,200,000 to Ann's $22,400,000. Only the null in earlier reports gives it away.
3. **Anyone with the invitation can fill a game for good.** After 27 throwaway accounts joined and left, a
   game with two members and one deleted account told a newcomer "This game is full", even with a new
   invitation. One that stays can't be removed, and sees each new invitation.
4. **One request can end a year before anyone has planned, or delete a game.** The chair played eight
   years in 0.2 s. The last member's `DELETE /games/:id/me` takes every town and report with it, though a
   leaver otherwise gets their town back. Neither can be undone.

There's also no route to change or reset a password. A chair who forgets theirs stays the chair, so nobody
can replace the invitation.

### What was tried
- 221 random games of up to 40 years against a separate model, written for this review, with 174 kills.
  All 3,270 years and as many trials agreed, on areas, grades, measures, ranks and refusals. They opened
  2,580 schools, 517 of them where the nearest blocks would have broken an area.
- The areas in the ticket's cases 1, 2, 3, 5 and 6, as trials. Bad `area`s, repeated and unknown JSON keys,
  extreme years, odd member and game names, markup in the map's title, and a stranger's trials.
- Repeats with an idempotency key, 70 racing joins for 29 seats, plans racing the chair's end of a year,
  30 racing new games against the limit of 20, and a deleted account whose name is taken again.
- Data from three older builds (98c1fe5, 9322d3c and b3ba20c), with a saved plan, a leaver and schools
  under way. It read the same, and played to the end.
- A second server on the same data, and a journal cut short after a clean stop, which were both refused.
  A linked data folder. In a scene, a 20-day outage, and a disk that's full at the deadline.
- 20 games of 30 members and 40 years, with every block fully built. The slowest request took 0.1 s, and
  a restart 0.5 s.

Not tried: working out a seed from a census, timing as a leak, and the map page in a browser.
