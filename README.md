# Schools for a Growing Town

A planning game for a school district's building committee, as an HTTP service that stores its data.
Each member runs their own copy of one invented town. Each week they redraw attendance areas and order
classrooms, the service plays a year, and a report compares the towns.

## Running it

It's meant for a district's own network, and not for the open internet. **Set `SIGNUP_CODE`,** as Accounts
describes, or anyone who can reach the server may sign up.

    stet build
    tmp/main

It listens on 127.0.0.1:8080 and saves in data/. HOST, PORT and DATA change those, and HOSTS lists the
names that it answers to. Then, in another shell:

    field() { python3 -c "import json, sys; print(json.load(sys.stdin)['$1'])"; }
    TOKEN=$(curl -s 127.0.0.1:8080/join --json '{"name": "ann", "password": "a long password"}' | field token)
    api() { curl -s -H "Authorization: Bearer $TOKEN" "127.0.0.1:8080$@"; }
    GAME=/games/$(api /games --json '{"name": "Millbrook", "years": 15}' | field id)

    api $GAME/years/1/plan -X PUT --json '{"redraw": {"D3": "F3"}, "transfers": ["D3"],
      "orders": [{"kind": "extension", "site": "F3"}, {"kind": "school", "site": "I4", "area": "nearest"}]}'
    api $GAME/forecast
    api $GAME/years/1/end -X POST
    api $GAME/years/1/report
    api $GAME/towns/ann/map > /tmp/map.html

## Accounts

If the server is started with `SIGNUP_CODE`, `POST /join` needs that exact text as `code`, beside `name` and
`password`. A wrong or missing code gets 403 `bad_code`, whether or not the name is taken. Logging in needs
none, and existing accounts go on working. Nothing slows down guesses at the code, so make it long and
random, as `openssl rand -hex 16` does.

If the setting is absent or empty, anyone who can reach the server may sign up and start games, with no
invitation. **One stranger can then fill its memory in seconds,** and your committee's plans, and even
ending a year, get 507. Setting a code afterward doesn't remove their accounts or their games.

A password can't be changed or reset, so whoever forgets theirs loses the use of their account.

`DELETE /me` deletes an account for good. It needs the `password`, however recently you logged in, and a
wrong or missing one gets 403. **It also deletes every game in which you're the last member,** with all of
its towns and reports, and doesn't ask first.

## The game

The town is a grid of blocks 200 m apart, from A1 to J8. A school is known by its block, and the first
four are B3, F3, B6 and F6. Children of 5 to 10 attend them, in kindergarten and grades 1 to 5.

A plan has three parts, all optional. It takes effect in the year that it's for.
- `redraw` gives blocks to schools. New pupils follow the new map, and those enrolled finish where they
  are. Each area has to stay in one piece, joined by the sides of its blocks, with its school in it.
- `transfers` lists blocks whose enrolled pupils have to move to their area's school this year.
- `orders` lists what to build. The price is paid at once, and the upkeep in each year of use.

| Kind | Places | Opens after | Price | Upkeep | On one block |
|-|-|-|-|-|-|
| `portable` | 25 | 1 year, and stays for 5 | $250,000 | $30,000 | 4 at a time |
| `extension` | 100 | 2 years | $2,000,000 | $60,000 | 2 |
| `school` | 400 | 4 years | $7,000,000 | $300,000 | 1 |

A new school opens with its own block as its area. If its order has `"area": "nearest"`, it also takes
every block that's a shorter walk from it than from the school whose area the block is then in. That
costs nothing, needs no plan in that year, and moves no enrolled pupil. Schools that open in one year do
so in the order of `orders`, and that year's `redraw` comes afterward. The saved plan and the town's
`projects` show the `area`. Any other `area`, or one on a portable or an extension, gets 400.

Areas stay in one piece as a school opens, too. So it also takes any blocks that would be cut off from their
old school, and leaves any nearer ones that would still be an island. That can happen even on a map that
nobody has redrawn. A trial or the forecast shows what it will get.

A report has four measures, for the year and for the game so far, and ranks the members on the latter.
There's no budget and no overall winner. Lower is better. `crowding` is pupils beyond their own school's
places, `walk` is the average pupil's walk in meters, `cost` is in dollars, and `moved` is children made
to change schools. `untended` shows a town in which nothing was ever done.

A report is final: it lists those who were members when its year was played, in their order then, and
ranks just them. Any member may read it, even one who joined later.

A game has 30 places, and each present member takes one. So does anyone else who is in some year's report,
even a deleted account. Someone who leaves or deletes their account before their first report gives up
their place, and the game keeps nothing of them. If they come back, they're a newcomer, and need a free one.

Someone who joins late takes over the untended town. A leaver loses their saved plan and their access. If
they're in a report, their town goes on each year with no plan, out of sight and out of new reports. If they
rejoin, they get it back with its whole record, and are last in line for the chair. A deleted account's rows
keep their figures and ranks, with `member` as null, and whoever takes its name is someone new.

The last member can't just leave, even a finished game, and gets 409 `last_member`. Adding
`?delete_game=true` leaves and deletes the game, with every town and report. While there's another member,
that only leaves.

## Trying out a plan

A trial plays your town forward and saves nothing. In a new game, this one orders a school at I4, and
gives it an area in the year that it opens:

    api $GAME/trial --json '{"years": 6, "plans": {
      "1": {"orders": [{"kind": "school", "site": "I4"}]},
      "5": {"redraw": {"H4": "I4", "I3": "I4"}, "transfers": ["H4"]}}}'

Both fields are optional. `years` is 1 to 10, and 10 by default. The trial starts with the open year,
and stops early at the game's last. If `plans` leaves out the open year, that has your saved plan, and
any other year that's left out changes nothing.

Each of the reply's `years` has `this_year` and `so_far` as a report would give them, and its `schools`.
Here is year 5 in one town, with one of its five schools:

    {"year": 5,
     "this_year": {"crowding": 0, "walk": 357, "cost": 1500000, "moved": 0},
     "so_far": {"crowding": 73, "walk": 339, "cost": 13300000, "moved": 0},
     "schools": [{"site": "B6", "places": 400, "pupils": 342, "grades": [55, 48, 56, 49, 59, 75],
                  "area": ["A5", "B5", ...], "crowding": 0, "new_homes": 190, "known": 254}, ...]}

`known` counts the pupils who are in today's census, and every other figure includes the expected
children. `new_homes` will have filled in the school's area between today and then.

A plan for a year that isn't in the trial gets 422 `outside_trial`, with the earliest such `year`.
Otherwise the earliest plan that would be refused gets the 422 that saving it would, with its `year`.
If you save a trial's plans year by year, each is accepted, and your areas, places and costs come out
exactly as it said. The pupils are an estimate.

**A trial's years 6 to 10 run low, so leave spare places.** They miss the wave of births and the estates that
aren't announced yet, which no census can show. In untended games, a trial made in year 1 is within about 3%
for five years. It then has about 3% too few pupils on average in year 7, and about 10% too few in year 10,
which ranges from about 25% too few to 11% too many. Year 10 shows only about a third of the real crowding.
So if you build just enough to fit a trial, you'll usually build too little.

The expected children come from the census alone, so they're the same for every member. Each year,
announced estates fill as they really will, and then each block expects:
- 42 births for each 1,000 homes. An estate's filled homes count twice in the year that it opens and the
  nine after.
- 600 arrivals for each 1,000 homes filled that year, and 4 for each 1,000 of its other homes.

Births and arrivals each have a running total, from 0, through the years and the census's blocks in
order. A block gets as many children as the total's whole part goes up by. Arrivals are aged 1 to 10 in
turn. Expected children age, enroll, finish where they are and are transferred like any others.

## Routes

| Route | What it does |
|-|-|
| `POST /join`, `POST /login` | Take a `name` and a `password`, and return a bearer `token`. Joining also takes the `code`, if one is set |
| `POST /logout`, `DELETE /me` | End the session, or delete the account (with its `password`), which leaves its games |
| `POST /games` | Starts a game, with a `name` and 1 to 40 `years` (15 by default) |
| `POST /games/join` | Joins a game by its `invitation` |
| `POST /games/:id/invitation` | Lets the chair replace the invitation, and returns the game. The old one then gets 404 |
| `GET /games`, `GET /games/:id` | Your games, with their members, invitation, `open_year` and `open_until` |
| `DELETE /games/:id/me` | Leaves a game. Its last member has to add `?delete_game=true`, which deletes it |
| `GET /games/:id/census` | Each block's homes and children by age from 0, and the estates, built or announced |
| `GET /games/:id/towns/:member` | A member's schools, grades, areas and projects. Add `/map` for a page |
| `PUT`, `GET /games/:id/years/:year/plan` | Your plan for the open year. A 422 names the `blocks` at fault, and a 409 means that the year isn't open |
| `POST /games/:id/trial` | Plays your town forward by some `plans`, with the children who are expected, and saves nothing |
| `GET /games/:id/forecast` | The trial of `{"years": 5}`, which plays your saved plan |
| `POST /games/:id/years/:year/end` | Lets the chair, who is the first member, end the year before its week is up |
| `GET /games/:id/years/:year/report` | Compares the towns after a year that has been played |

## What's proved, checked and tested

The proofs take the store's word for how its tables work. They don't rule out a request that panics, as it
would if a sum overflowed.

**Proved of every change that a route or a job can save** (src/state.stet):
- A town changes only when its game's year is played. Then every town of the game goes on one year, with
  the same children, by the plan that its own member had saved, and that plan is used up.
- No child leaves the population before finishing school.
- A member joins and leaves only by their own request, and nobody else deletes a game that they're in.
- The town of a member, or of anyone in a report, is deleted only with its game, so they have the same one
  if they come back. Nothing stops a player from starting afresh with a new account, even under the same name.
- Whoever leaves before their first report leaves no name or town in the game.
- A year's report lists just those who were members when it was played, in order, each with their own
  town's figures. It reads the same to every member from then on, except that a member's own request can
  take their name out of it (src/reports.stet). In a game stored by an early build, the years that it
  played list those who were members at the upgrade.
- Only its member saves or changes a plan, only before the year's deadline, and only if their town accepts it.
- Only the chair replaces the invitation.
- A year opens with 4 to 11 days to go, by the machine's clock, and its deadline is never moved.

**Proved of each year that a town plays** (`Town.follows` in src/town.stet):
- Each child of 5 to 10 in the population is on the roll once, at a school that's on the map, and nobody
  else is.
- An enrolled child stays at their school unless the plan transfers their block. New and transferred
  pupils go to their area's school.
- Every area is one piece, with its school in it. A block goes where the plan says, or else stays in its
  area unless a new school takes it. A school joins the map in the year that it opens.
- The year adds just the projects that its plan ordered, each with its `area`, dated that year. A school's
  places are exactly those of its finished projects, by the table above.
- The year's record has the crowding of every open school, each pupil's walk, the cost by the table, and
  everyone who changed schools. Earlier records stay as they were.
- A plan that was accepted isn't refused when it's played, whoever is born or arrives, and the empty plan
  is always accepted.

**Proved of adding one school to a map** (`Areas.with_school` in src/areas.stet):
- The school asks for its own block and, with `"area": "nearest"`, the nearer ones. It gets exactly those,
  whenever that leaves every area in one piece. Two new schools can spoil that, even with no redraw.
- On any map, it goes without a nearer block only if that block doesn't touch its area. It takes an extra
  block only if that block no longer touches its old school's area.
- No block goes from one old school to another, and adding a school never panics.

It's only tested that a year adds its schools this way, in order and each by its own order's `area`. The
exact map is only tested, too, when a school can't have just what it asks for.

**Proved of a trial** (src/forecast.stet and src/trials.stet):
- It changes no stored data, and uses no files.
- If its plans are played year by year, each is accepted, and the town has just the schools, areas, places
  and costs that the trial gave, whoever is really born or arrives.
- Each plan that was sent is tried in its own year.

**Proved of the functions that build the replies.** It's only tested that each route gives its function
the real caller and the right town, and sends what it gets back.
- Every trial and every GET about a game gives 404 to anyone who isn't its member now, and `GET /games`
  lists only the caller's games. That holds for a finished game and for a leaver (src/privacy.stet).
- No GET or trial, and no refusal of one, depends on another member's plan, or on the seed that decides
  future births and arrivals (src/privacy.stet). That says nothing of how long a reply takes. Nor does it
  show that nobody can work out the seed from a census: there are 2^63 to try, but the generator isn't a
  cryptographic one, so there may be a shortcut.
- A town's reply lists every school on the map, with its area, places, pupils and grades, which add up to
  its pupils. It lists every project that was ordered, with its `area`, and each has places in just the
  years that it gives.
- A census's rows have each block's homes, and its children by age.
- An invitation is 16 bytes from the system's random source, as 32 hexadecimal digits.
- A report's figures add up the town's records, and its ranks follow the figures so far.

**Proved of three routes** (src/accounts.stet and src/games.stet):
- `POST /join` makes no account until the check of the sign-up code has passed, and `DELETE /me` deletes none
  until the library's check of the caller's password has. It's only tested that those checks refuse every
  wrong code and password, that no other route makes or deletes an account, and that nothing shows the code.
- Leaving by itself deletes no game, and `DELETE /games/:id/me` calls the function that does only with
  `?delete_game=true`. It's only tested that nothing else deletes one, apart from its last member's `DELETE /me`.

**Checked on every change to the data,** which isn't saved if it fails:
- Every town of a game is in the same year, with the same children in school, including a late joiner's.
- Years are played one at a time, and stop at the last. Only the chair ends one before its deadline.
- Only an account that has been deleted loses its name in a report.
- The limits of 30 places in a game, and 20 games for each member.

**Only tested:**
- Whole replies, against a plain model of this page (src/model.tests), in scripted and random games. That's
  what covers the map page, the expected children, a trial's other figures, the areas at the start, the
  untended town, and that a late joiner gets a copy of it.
- That a trial starts from the caller's town and saved plan, has the right years, and is refused only for
  the earliest plan at fault. That the weekly game plays a saved plan in the same way as a trial does.
- That a plan is saved or tried as it was sent, and that every connected map and every allowed order is
  accepted. That an order is refused for a bad `area`, for passing a block's limit, or for rooms that would
  have no school.
- That the running server's GETs and trials are the same to others whether or not a member has a plan. That's
  tried with listed requests in each year of a three-year game, and with made-up ones in a one-year game.
- That leaving drops a saved plan and hides the town, that a deleted account at once leaves and loses its
  name in every game, and that a game which was stored without rosters keeps its reports.
- That a place which is given up can be taken again, including in a game that an older build stored.
- That joining takes the game's present invitation, and that both routes draw theirs afresh.
- The births and arrivals themselves, and that each census follows from the last.
- That a write's reply shows neither another's plan nor the seed, that an outsider's write gets 404, and
  that a reply about one game has nothing from another.
- That a year is played each week, and only once, through crashes, disk faults and requests that race,
  such as the chair's against the deadline.
- The largest game, of 30 members and 40 years, and its trials, on the built server.
