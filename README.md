# Schools for a Growing Town

This is a planning game for a school district's building committee, as an HTTP service that stores its
data. Each member runs their own copy of one invented town. Each week they redraw attendance areas and
order classrooms, the service plays a year, and a report compares the towns.

## Playing a first year

The server is meant for a district's own network, and not for the open internet. It listens on
127.0.0.1:8080 and saves in data/. `HOST`, `PORT` and `DATA` change those, and `HOSTS` lists the names
that it answers to.

Run these examples in order, in one shell. The first builds the server and starts it on a scratch folder,
so leave out `DATA` for a real game. **Always set `SIGNUP_CODE`,** for the reasons under Accounts.

```sh
export SIGNUP_CODE=$(openssl rand -hex 16)
stet build
DATA=$(mktemp -d) tmp/main &
curl -s --retry 10 --retry-connrefused 127.0.0.1:8080/healthz
```

Ann signs up, and starts a game. Others would join it by the `invitation` that the last line shows.

```sh
field() { python3 -c "import json, sys; print(json.load(sys.stdin)['$1'])"; }
TOKEN=$(curl -s 127.0.0.1:8080/join \
  --json '{"name": "ann", "password": "a long password", "code": "'$SIGNUP_CODE'"}' | field token)
api() { curl -s -w '\n' -H "Authorization: Bearer $TOKEN" "127.0.0.1:8080$@"; }
GAME=/games/$(api /games --json '{"name": "Millbrook", "years": 15}' | field id)
api $GAME
```

She tries out an idea, which saves nothing. This trial orders a school, and gives it two more blocks in
the year that it opens.

```sh
api $GAME/trial --json '{"years": 6, "plans": {
  "1": {"orders": [{"kind": "school", "site": "I4"}]},
  "5": {"redraw": {"H4": "I4", "I3": "I4"}, "transfers": ["H4"]}}}'
```

She saves a plan for year 1, and looks at where it leads. The year would be played in a week, but she's
the chair, so she can end it now. Then she reads the report, saves a map of her town, and stops the server.

```sh
api $GAME/years/1/plan -X PUT --json '{"redraw": {"D3": "F3"}, "transfers": ["D3"],
  "orders": [{"kind": "extension", "site": "F3"}, {"kind": "school", "site": "I4", "area": "nearest"}]}'
api $GAME/forecast
api $GAME/years/1/end -X POST
api $GAME/years/1/report
api $GAME/towns/ann/map > tmp/map.html
kill $!
```

## The game

This page has the main rules, and NOTES.md has the fine points.

The town is a grid of blocks 200 m apart, from A1 to J8. A school is known by its block, and the first
four are B3, F3, B6 and F6. Children of 5 to 10 attend them, in kindergarten and grades 1 to 5.

### Plans

A plan takes effect in the year that it's for. It has three parts, which are all optional.
- `redraw` gives blocks to schools. New pupils follow the new map, and those enrolled finish where they
  are. Each area has to stay in one piece, joined by the sides of its blocks, with its school in it.
- `transfers` lists blocks whose enrolled pupils have to move to their area's school this year.
- `orders` lists what to build. The price is paid at once, and the upkeep in each year of use.

| Kind | Places | Opens after | Price | Upkeep | On one block |
|-|-|-|-|-|-|
| `portable` | 25 | 1 year, and stays for 5 | $250,000 | $30,000 | 4 at a time |
| `extension` | 100 | 2 years | $2,000,000 | $60,000 | 2 |
| `school` | 400 | 4 years | $7,000,000 | $300,000 | 1 |

A new school opens with its own block as its area. If its order has `"area": "nearest"`, it also takes
every block that's a shorter walk from it than from the school whose area the block is then in. That
costs nothing, needs no plan in that year, and moves no enrolled pupil.

Areas stay in one piece as a school opens. So it also takes any blocks that would be cut off from their
old school, and leaves any that would still be an island. That can happen even on a map that nobody has
redrawn. A trial shows what the school will get.

### Reports

A report has four measures, for the year and for the game so far, and ranks the members on the latter.
Lower is better, and there's no budget or overall winner. `crowding` is pupils beyond their own school's
places, `walk` is the average pupil's walk in meters, `cost` is in dollars, and `moved` is children made
to change schools. `untended` shows a town in which nothing was ever done.

A report is final. It lists and ranks those who were members when its year was played, and any member
may read it. A deleted account's rows stay, with `member` as null.

### Trials

A trial plays your town forward for 1 to 10 `years`, or 10 if you don't say. It starts with the open year,
and stops early at the game's last. If `plans` leaves out the open year, that has your saved plan, and any
other year that's left out changes nothing.

Each year of the reply has `this_year` and `so_far` as a report would give them, and its `schools`. A
school's `known` counts its pupils who are in today's census, and its `new_homes` are those that will
have filled in its area by then. The other figures include the children who are expected to be born or
to arrive, going by the census alone. So the areas, places and costs are exact, and the pupils are an
estimate.

**A trial's years 6 to 10 run low, so leave spare places.** They miss the wave of births and the estates that
aren't announced yet, which no census can show. In untended games, a trial made in year 1 is within about 3%
for five years. It then has about 3% too few pupils on average in year 7, and about 10% too few in year 10,
which ranges from about 25% too few to 11% too many. Year 10 shows only about a third of the real crowding.
So if you build just enough to fit a trial, you'll usually build too little.

### Joining and leaving

A game has 30 seats. Each member has one, and so does anyone who is in a report, even a deleted account.
The chair is the member who has been in the game longest since they last joined. Someone who joins late
takes over the untended town.

A leaver loses their saved plan and their access. If they're in a report, their town goes on out of sight
with no plan, and they get it back if they rejoin. Otherwise the game keeps nothing of them, and their
seat is free.

The last member can't just leave, even a finished game, and gets 409 `last_member`. **Adding
`?delete_game=true` deletes the game, with every town and report.** While there's another member, that
only leaves.

## Accounts

If the server has a `SIGNUP_CODE`, signing up needs that exact text as `code`, or gets 403 `bad_code`.
Logging in needs none. Nothing slows down guesses at the code, so make it long and random, as the
example does.

If the setting is absent or empty, anyone who can reach the server may sign up and start games, with no
invitation. **One stranger can then fill its memory in seconds,** and your committee's plans, and even
ending a year, get 507. Setting a code afterward doesn't remove their accounts or their games.

A password can't be changed or reset, so whoever forgets theirs loses the use of their account.

`DELETE /me` deletes an account for good. It always needs the `password`, and a wrong or missing one gets
403. **It also deletes every game in which you're the last member,** with all of its towns and reports, and
doesn't ask first.

## Routes

| Route | What it does |
|-|-|
| `POST /join`, `POST /login` | Sign up or log in with a `name` and a `password`, and return a bearer `token` |
| `POST /logout`, `DELETE /me` | End the session, or delete the account, which leaves its games |
| `POST /games` | Starts a game, with a `name` and 1 to 40 `years` (15 by default) |
| `POST /games/join` | Joins a game by its `invitation` |
| `POST /games/:id/invitation` | Lets the chair replace the invitation, and returns the game. The old one then gets 404 |
| `GET /games`, `GET /games/:id` | Show your games, with their members, invitation, `open_year` and `open_until` |
| `DELETE /games/:id/me` | Leaves a game |
| `GET /games/:id/census` | Shows each block's homes and children by age from 0, and the estates, built or announced |
| `GET /games/:id/towns/:member` | Shows a member's schools, grades, areas and projects. Add `/map` for a page |
| `PUT`, `GET /games/:id/years/:year/plan` | Save or show your plan for the open year. A 422 names the `blocks` at fault, and a 409 means that the year isn't open |
| `POST /games/:id/trial` | Plays your town forward by some `plans`, and saves nothing |
| `GET /games/:id/forecast` | Runs the trial of `{"years": 5}`, which plays your saved plan |
| `POST /games/:id/years/:year/end` | Lets the chair end the year before its week is up |
| `GET /games/:id/years/:year/report` | Compares the towns after a year that has been played |

## What's proved, and what's only tested

`stet prove --thorough` runs the proofs, and `stet test --thorough --scripts` runs the tests. The proofs
take the store's word for how its tables work. They don't rule out a request that panics, as it would if
a sum overflowed.

### Proved
These are the main results, and `stet prove --list-claims` prints them all.
- **Each year in a town follows the rules.** Every area is one piece with its school in it, and every child
  of 5 to 10 is at exactly one school. An enrolled child stays there unless they're transferred. Only
  finished projects add places, and the year's four measures are as described above.
- **Everyone plays the same year.** All of a game's towns go on together, with the same children, and each
  by its own member's saved plan. Only that member saves it, only before the deadline, and only if it can
  be played. A year opens with 4 to 11 days to go, by the machine's clock, and its deadline never moves.
- **Nobody else can put you in a game, take you out, or delete it.** The town of anyone in a report lasts as
  long as the game, though nothing stops a player from starting afresh with a new account. Only the chair
  replaces the invitation.
- **A report is final.** It lists that year's members with their own towns' figures, and only a member's
  own request can take their name out. NOTES.md has an exception for games that an early build stored.
- **A trial saves nothing, and comes true.** If its plans are played year by year, each is accepted, and the
  town has just the areas, places and costs that it gave.
- **A new school gets just the blocks that it asks for,** whenever that leaves every area in one piece. It's
  only tested that a year opens its schools in order, and that each asks for its own order's `area`.
- **GETs and trials show a game only to its present members.** None of them depends on another member's
  plan, or on the seed that decides future births and arrivals. That says nothing of how long a reply
  takes. Nor does it show that nobody can work out the seed from a census: there are 2^63 to try, but the
  generator isn't a cryptographic one, so there may be a shortcut.

The proofs about replies cover the functions that build them. It's only tested that each route gives its
function the real caller and the right town, and sends what it gets back.

### Checked on every change
These rules aren't proved, but a change that would break one isn't saved.
- Every town of a game, including a late joiner's, is in the same year with the same children in school.
- Years are played one at a time, and stop at the last. Only the chair ends one before its deadline.
- Only an account that has been deleted loses its name in a report.
- A game has at most 30 seats, and a member is in at most 20 games.

### Only tested
- Whole replies are compared with a plain model of the game, in scripted and random games. That covers the
  map page, a trial's pupils, the starting map and the untended town. It also covers the exact map when a new
  school can't have just what it asks for.
- Every allowed plan is accepted as it was sent, and an order that isn't allowed is refused. A trial starts
  from your town and saved plan, and the weekly game plays a plan as a trial does.
- The births and arrivals are drawn as they should be, and each census follows from the last.
- Wrong passwords, sign-up codes and invitations are refused, and nothing shows the code. No other route
  makes or deletes an account, and a game is deleted only in the two ways that are described above.
- A leaver's plan is dropped, their town is hidden, and a seat that's given up can be taken again. A deleted
  account at once leaves its games and loses its name. Games that older builds stored still work.
- An outsider's write gets 404, and no write's reply shows another's plan or the seed. A reply about one
  game has nothing from another.
- A year is played each week, and only once, through crashes, disk faults and requests that race.
- The built server plays the largest game, of 30 members and 40 years.
