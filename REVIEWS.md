# Reviews

## 2027-01-09, at beba6c7: no bug found

### For the owner to decide
Each of these is as README.md or NOTES.md says, and was seen on the built server, but could hurt a player.
1. **A school can miss its nearest blocks on a map that nobody has redrawn.** This is NOTES.md's open
   question, which speaks only of winding areas. In year 1 of a new game, order a school at F1 without
   `area`, and then one at E1 with `"area": "nearest"`. In year 5, G1 to J1 are nearer to E1, but stay
   with F3. Swap the orders, and F1 gets those four, though it asked for none. The forecast shows both.
2. **A member can shed a bad record with a new account.** Bo had spent $20,600,000 by year 5, like Ann.
   He deleted his account, signed up as "bo" again, and joined by the same invitation. Year 6 ranked "bo"
   first on cost, at $7,200,000 to Ann's $22,400,000. Only the null in earlier reports gives it away.
3. **Anyone with the invitation can fill a game for good.** After 27 throwaway accounts joined and left, a
   game with two members and one deleted account told a newcomer "This game is full", even with a new
   invitation. One that stays can't be removed, and sees each new invitation.
4. **One request can end a year before anyone has planned, or delete a game.** The chair played eight
   years in 0.2 s. The last member's `DELETE /games/:id/me` takes every town and report with it, though a
   leaver otherwise gets their town back. Neither can be undone.

There's also no route to change or reset a password. A chair who forgets theirs stays the chair, so nobody
can replace the invitation.

### What was tried
- 221 random games of up to 40 years against a separate model, written for this review, with 174 kills.
  All 3,270 years and as many trials agreed, on areas, grades, measures, ranks and refusals. They opened
  2,580 schools, 517 of them where the nearest blocks would have broken an area.
- The areas in the ticket's cases 1, 2, 3, 5 and 6, as trials. Bad `area`s, repeated and unknown JSON keys,
  extreme years, odd member and game names, markup in the map's title, and a stranger's trials.
- Repeats with an idempotency key, 70 racing joins for 29 seats, plans racing the chair's end of a year,
  30 racing new games against the limit of 20, and a deleted account whose name is taken again.
- Data from three older builds (98c1fe5, 9322d3c and b3ba20c), with a saved plan, a leaver and schools
  under way. It read the same, and played to the end.
- A second server on the same data, and a journal cut short after a clean stop, which were both refused.
  A linked data folder. In a scene, a 20-day outage, and a disk that's full at the deadline.
- 20 games of 30 members and 40 years, with every block fully built. The slowest request took 0.1 s, and
  a restart 0.5 s.

Not tried: working out a seed from a census, timing as a leak, and the map page in a browser.

## 2027-01-09, at 9a0e6d8: no bug found

A second review of the same code, which looked where the one above didn't.

### For the owner to decide
Each was seen on the built server. The four above are still open.
1. **For ten minutes after logging in, `DELETE /me` doesn't check the password.** Sign up, and send it with
   `{"password": "not my password"}` or with no body. It gets 204, and the account is gone for good.
   A comment in the code says that this is meant, but README.md says that it takes the account's `password`,
   and NOTES.md has nothing on it. Either always ask, or write the ten minutes down.
2. **A trial's years 6 to 10 aren't just rough: they run low.** In 200 untended games, a trial made in year 1
   had too few pupils by 3% on average in year 7, 6% in year 8 and 11% in year 10. Year 10 ranged from 27%
   too few to 7% too many, and one school was out by 346 pupils. Years 1 to 5 were within about 3%.
   README.md gives the reasons, but not the direction, so a member who builds to fit a trial builds too little.
3. **Someone with no invitation can keep a committee from saving plans.** With `STET_MEMORY=1G`, about 120 new
   accounts started 2,424 games in 20 s, and filled the server. Another committee's plan then got 507 in two
   years running, though its chair could still end both. Later plans got through. More memory only takes more
   accounts, of which one address gets 600 an hour. README.md warns only that anyone may sign up.

### What was tried
- The weekly job on the built server, with 406 games overdue at once, six of them with 30 members and 76
  schools opening. (A scratch build with short deadlines made the data.) All were played in 0.7 s, and came
  out the same when the server was killed six times along the way.
- 300 map pages from random games, parsed and compared with the town and the census: each block's pupils,
  color and next opening, each school's figures, and every boundary. Its headers allow its inline style.
- 150 account deletions that raced a join, a new game, a plan, a trial and the year's end, 50 with a kill just
  after. None left a member or a name behind.
- Empty, half-sent, compressed, deeply nested and misshapen bodies, none of which touched the saved plan.
  Very long ids and invitations, and every printable ASCII character in a member's name. README.md's commands.
- 120 flipped bits in the journal, and the build from before `area` on today's data: each start was refused.
  With the journal or its folder replaced or removed while in use, writes got 503. A journal that was cut short
  after a kill started without the lost changes, and logged that.
- Timing: five of Bo's GETs and his PUT took the same time, within the noise, whether Ann's plan was empty or huge.
- The seed: a game's first census is enough to check a guess, and I found no shortcut. Even knowing the town's
  place in its wave, trying every seed would take about 100 years on one core. A GPU would be much faster.

Not tried: the map page in a browser, since this machine has none.
