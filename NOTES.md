# Notes

## Rules that must always hold
1. Every attendance area is one connected piece, with its school in it.
2. Each child of school age is counted in exactly one school and grade.
3. A classroom adds no places until its construction has finished.
4. Every player faces the same births and arrivals, whatever they decide.
5. An enrolled child finishes where they are, even if a new school takes their block, unless I order a transfer, and then my report counts it.
6. Each year is played once, for everyone together, with the last plan that I saved in time. A plan is saved only if its town accepts it, so no plan can stop the year.
7. A year opens with 4 to 11 days to go, and keeps that deadline unless the chair ends it early.
8. Once a year is played, its report never changes, except that a deleted account loses its name.
9. Only its present members see a game, even a finished one, and nobody else changes my plan.
10. No reply, not even a trial's, shows another member's plan, or who will really be born or arrive. Only the estates are announced, and the expected children come from the census alone.
11. A trial or a forecast changes nothing. If I save its plans year by year, each is accepted, and my areas, places and costs come out exactly as it said, including a new school's area.
12. Nobody else takes me out of a game, and a game is deleted only when its last member asks for that or deletes their account. From my first report until then, I keep my seat and my town, even if I leave and come back.
13. Only someone who was given the invitation can join, and only the chair replaces it.
14. No account is deleted without its password.
15. With a sign-up code set, nobody gets an account without it, and no reply or log shows it.

## Other rules
- With a sign-up code set, it's checked before anything else in the body, even whether the name is taken. So a `code` that isn't text, or a body that can't be read, gets 403 `bad_code` too. With none set, `code` is ignored.
- After five wrong passwords, `DELETE /me` takes one try every 30 s, as logging in does. One that comes sooner waits, or gets 429.
- Every member sees the game's invitation. Whoever has it may join, even someone who has left, and even once the game is finished. It changes only when the chair replaces it.
- A member's 20 games include finished ones, but not those they've left.
- Someone who rejoins with no seat is a newcomer, and needs a free one. Whoever takes a deleted account's name is someone new.
- A report lists its members in the order that they had then, and a leaver is in no new one until they're back. In a game that was stored before reports were final, the years played by then list those who were its members at the upgrade.
- A game that an older build stored drops the names and towns of those who have no seat when the server starts. If the disk is full, that waits for a later start, but their seats are free at once.
- Nobody moves house or leaves town. Births rise and fall over 14 years, and a new estate is announced each year, five years ahead.
- An order can't be canceled once its year is played, and no school closes. Rooms may be ordered for a school that's still being built, if they won't open before it does. An order is accepted and paid for even if the game will end before it opens.
- No school turns a child away, and a younger sibling gets no special treatment.
- Schools that open in one year do so in the order of `orders`, each on the map that the one before left. That year's `redraw` comes afterward, and a school takes nothing in later years.
- An order's `area` is "nearest" or is left out, and only a school's order has one. Anything else gets 400, including null. The saved plan and the town's `projects` show it.
- A member with no saved plan changes nothing that year.
- Anyone but a member gets 404 from a trial, even for a body that would get 400.
- A plan for a year that isn't in the trial gets 422 `outside_trial`, with the earliest such `year` and no `blocks`. Otherwise the earliest plan that would be refused gets the 422 that saving it would, with its `year`.
- A year in a trial's `plans` is a whole number, written plainly: "01" and "+1" get 400, while "0" and "-1" are `outside_trial`.
- In each year of a trial, announced estates fill as they really will. Each block then expects 42 births for each 1,000 homes, and an estate's filled homes count twice in the year that it opens and the nine after. It expects 600 arrivals for each 1,000 homes filled that year, and 4 for each 1,000 of its other homes.
- Expected births and arrivals each have a running total, from 0, through the years and the census's blocks in order. A block gets as many children as the total's whole part goes up by. Arrivals are aged 1 to 10 in turn. Expected children age, enroll, finish where they are and are transferred like any others.
- Years end at the time of the week (in UTC) that the game was started, and the chair may end one as soon as it opens. After an outage, the overdue year is played, even if nobody could plan for it, and the other missed weeks aren't caught up.
- A year that opens while the machine's clock is wrong keeps the deadline that it was given. If that's far off, the chair ends it, and the next year is weekly again.
