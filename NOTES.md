# Notes

## Open questions about the spec
- Should wrong sign-up codes be slowed down, as wrong passwords are? They aren't, since every one is to get 403, and a limit would let a stranger at the same address hold up real sign-ups. So a short code can be guessed, and README.md advises a long one.

## Rules that must always hold
1. Every attendance area is one connected piece, with its school in it.
2. Each child of school age is counted in exactly one school and grade.
3. A classroom adds no places until its construction has finished.
4. Every player faces the same births and arrivals, whatever they decide.
5. An enrolled child finishes where they are, even if a new school takes their block, unless I order a transfer, and then my report counts it.
6. Each year is played once, for everyone together, with the last plan that I saved in time.
7. Nobody else sees or changes my plan, and nobody outside the committee sees our game, whether it's finished or they were once in it.
8. No reply tells anyone who will really be born or arrive. Only the estates are announced, and the expected children come from the census alone.
9. A saved plan is one that its town accepts, so no member's plan can stop the committee's year.
10. A year opens with 4 to 11 days to go, and keeps that deadline unless the chair ends it early.
11. Nobody else takes me out of a game, or deletes a game that I'm in. From my first report on, my place and town last as long as the game.
12. Once a year is played, its report never changes, except that a deleted account loses its name.
13. Nobody who is in a report sheds or swaps their town by leaving and coming back.
14. Only someone who was given the invitation can join, and only the chair replaces it.
15. A trial changes nothing, and shows nothing of another member's plan or of who will really be born or arrive.
16. If I save a trial's plans year by year, each is accepted, and my areas, places and costs come out exactly as it said. That goes for the forecast too, and for the area that a new school takes.
17. No account is deleted without its password.
18. No game is deleted unless its last member asks for that, or deletes their account.
19. With a sign-up code set, nobody gets an account without it, and no reply or log shows it.

## Other rules
- With a sign-up code set, it's checked before anything else in the body, so a `code` that isn't text, or a body that can't be read, gets 403 `bad_code` too. With none set, `code` is ignored.
- After five wrong passwords, `DELETE /me` takes one try every 30 s, as logging in does. One that comes sooner waits, or gets 429.
- Whoever has a game's present invitation may join it, even someone who has left, and even once it's finished. It changes only when the chair replaces it.
- Nobody can remove a member. A new invitation keeps out only those who aren't members, and every member sees it.
- The chair is the member who has been in the game longest since they last joined. A deleted game takes along the towns of all who left before.
- A game that an older build stored drops the names and towns of those who have no place when the server starts. If the disk is full, that waits for a later start, but their places are free at once.
- A member is in at most 20 games, counting finished ones but not those they've left.
- Nobody moves house or leaves town. Births rise and fall over 14 years, and a new estate is announced each year, five years ahead.
- An order can't be canceled once its year is played, and no school closes. Rooms may be ordered for a school that's still being built, if they won't open before it does. An order is accepted and paid for even if the game will end before it opens.
- No school turns a child away: pupils beyond its places are counted as crowding. A younger sibling gets no special treatment.
- A new school opens with its own block as its area. If its order has `"area": "nearest"`, it also takes every block that's a shorter walk from it than from the school whose area the block is then in, at no extra cost. Either way it takes any blocks that this would cut off from their old school, and then any part of all these that isn't joined to it stays as it was.
- Schools that open in one year do so in the order of their plan's `orders`, each on the map that the one before left. That year's `redraw` comes afterward, and a school takes nothing in later years.
- An order's `area` is "nearest" or is left out, and only a school's order has one. Anything else gets 400, including null.
- A member with no saved plan changes nothing that year.
- Anyone but a member gets 404 from a trial, even for a body that would get 400.
- A year in a trial's `plans` is a whole number, written plainly: "01" and "+1" get 400, while "0" and "-1" are `outside_trial`. That refusal's `blocks` is empty.
- In a game that was stored before reports were final, the years played by then list those who were its members at the upgrade.
- A year doesn't wait for those who couldn't plan. The chair may end it as soon as it opens, and one whose whole week fell in an outage is played when the server is back.
- Years end at the time of the week (in UTC) that the game was started. Weeks that are missed in an outage aren't caught up.
- A year that opens while the machine's clock is wrong keeps the deadline that it was given. If that's far off, the chair ends it, and the next year is weekly again.
