// Who gets an account, and what it takes to delete one.
import json
import server/scenarios {
  Reply, anonymous, as_user, checkpoint, count_writes_containing, day, move_clock, served_routes,
  start, stored_rows, wait,
}
import ./committee { ann_and_bo, password, password_body, sign_up, start_game, with_server }

with scenarios

test "logging out ends just that session, even after a restart" {
  with_server(() => {
    ann = sign_up("ann")
    game = start_game([ann], years: 15)
    second = committee.log_in("ann")
    expect second.post("/logout", "").status() == 204
    expect second.get(game).status() == 401 and ann.get(game).status() == 200

    start([])
    expect second.get(game).status() == 401 and ann.get(game).status() == 200
  })
}

test "a member who has just signed up needs their password to delete the account" {
  with_server(() => {
    ann = sign_up("ann")
    game = start_game([ann], years: 15)
    for body in [`{"password":"not my password"}`, "\{}", ""] {
      expect ann.call("DELETE", "/me", body).status() == 403
      expect ann.get(game).status() == 200
    }

    expect ann.call("DELETE", "/me", password_body).status() == 204
    expect anonymous().post("/login", `{"name":"ann","password":"a long password"}`).status() == 401
  })
}

test "an old session needs the password to delete the account" {
  with_server(() => {
    ann = sign_up("ann")
    wait(day)
    expect ann.delete("/me").status() == 403
    expect ann.call("DELETE", "/me", password_body).status() == 204
  })
}

test "a body that's cut off gets 400, and deletes no account" {
  with_server(() => {
    ann = sign_up("ann")
    game = start_game([ann], years: 15)
    expect ann.call("DELETE", "/me", `{"password":`).status() == 400
    expect ann.get(game).status() == 200
  })
}

fn accounts() -> List<Text> { stored_rows("kit_people").map(row => row.key) }

fn writes() -> List<(Text, Text)> { served_routes().filter(((method, _)) => method != "GET") }

// What may happen between signing up and a request. The clock can be set back, too.
type Event = logs_in_again | restart | clock_moves(seconds: i16)

type Attempt = typed(Text) | anothers | in_capitals | null | left_out | no_body

fn Attempt.body(self) -> Text {
  match self {
    :typed(text) => json.object().put("password", text).finish()
    :anothers => `{"name":"bo","password":"bo password"}`
    :in_capitals => `{"password":"A LONG PASSWORD"}`
    :null => `{"password":null}`
    :left_out => "\{}"
    :no_body => ""
  }
}

test "no request deletes an account without its password" (events: [Event; 2], attempt: Attempt) {
  if attempt is :typed(text) and text == password { return }
  with_server(() => {
    expect anonymous().post("/join", Attempt.anothers.body()).status() == 200
    var ann = sign_up("ann")
    for event in events {
      match event {
        :logs_in_again => ann = committee.log_in("ann")
        :restart => start([])
        :clock_moves(seconds) => move_clock(Duration.from_seconds(seconds))
      }
    }

    both = accounts()
    expect ann.call("DELETE", "/me", attempt.body()).status() == 403
    for (method, route) in writes() {
      _ = committee.log_in("ann").call(method, route, attempt.body())
    }

    expect both.size == 2 and accounts() == both
  })
}

test "whatever fails, an account and its membership go together" {
  with_server(() => {
    (ann, bo, game) = ann_and_bo(years: 15)
    deletion = simulate(() => bo.call("DELETE", "/me", password_body))
    member_count = ann.get(game).int_at("members.size")
    expect member_count == accounts().size
    if deletion.end is :status(204) { expect member_count == 1 }
  })
}

fn sign_up_with(name: Str, code: Str?) -> Reply {
  body = json.object().put("name", name).put("password", password)
  anonymous()
    .post("/join", if code is some(text) { body.put("code", text).finish() } else { body.finish() })
}

fn is_bad_code(reply: Reply) -> Bool {
  reply.status() == 403 and reply.text_at("error") == "bad_code"
}

test "once a sign-up code is set, only a new account needs it" {
  with_server(() => {
    game = start_game([sign_up("ann")], years: 15)
    start(["SIGNUP_CODE=maple-street-41"])
    expect committee.log_in("ann").get(game).status() == 200

    for code in [none, some(""), some("maple"), some("MAPLE-STREET-41")] {
      expect is_bad_code(sign_up_with("bo", code))
    }

    expect is_bad_code(sign_up_with("ann", none))
    expect anonymous().post("/login", `{"name":"bo","password":"a long password"}`).status() == 401

    bo = as_user("bo").with_login(sign_up_with("bo", "maple-street-41"))
    expect bo.get("/games").status() == 200
  })
}

test "with no sign-up code or an empty one, anyone may sign up" {
  with_server(() => {
    if each(false, true) { start(["SIGNUP_CODE="]) }
    expect sign_up_with("ann", none).status() == 200 and sign_up_with("bo", "any").status() == 200
  })
}

test "a code that can't be read is a wrong one, and is ignored if none is set" {
  with_server(() => {
    expect anonymous()
        .post("/join", `{"name":"ann","password":"a long password","code":5}`)
        .status()
      == 200

    start(["SIGNUP_CODE=maple-street-41"])
    for body in ["", `{"name":"bo","password":"a long password","code":"maple-street-41"`] {
      expect is_bad_code(anonymous().post("/join", body))
    }

    start(["SIGNUP_CODE="])  // A scene can't unset a variable, but an empty one counts as absent.
    expect anonymous().post("/join", `{"name":"bo","password":"a long password","code":5}`).status()
      == 200
  })
}

// What may be sent in place of the code. Most are near misses.
type Guess =
  | typed(Text)
  | cut_short(bytes: u8)
  | followed_by(Char)
  | preceded_by(Char)
  | in_capitals
  | in_a_list
  | other_json(json.Sample)

fn Guess.as_json(self, code: Str) -> Text {
  match self {
    :typed(text) => json.quote(text)
    :cut_short(bytes) => json.quote(code.first_bytes(Int(bytes) % code.size))
    :followed_by(char) => json.quote("{code}{char}")
    :preceded_by(char) => json.quote("{char}{code}")
    :in_capitals => json.quote(code.upper_ascii())
    :in_a_list => "[{json.quote(code)}]"
    :other_json(sample) => json.encode(sample.tree())
  }
}

test "no request makes an account without the sign-up code, or gives it away" (
  guesses: [Guess; 6],
) {
  code = each("maple-street-41", " érable & 41 ")
  with_server(() => {
    _ = sign_up("ann")
    since = checkpoint()
    start(["SIGNUP_CODE={code}"])
    for guess in guesses[..] + [Guess.followed_by(' '), :followed_by('\0')] {
      sent = guess.as_json(code)
      if sent == json.quote(code) { continue }
      for name in ["ann", "bo"] {
        body = "\{\"name\":\"{name}\",\"password\":\"{password}\",\"code\":{sent}}"
        expect is_bad_code(anonymous().post("/join", body))
        for (method, route) in writes() {
          expect not anonymous().call(method, route, body).contains(code)
        }
      }
    }

    expect accounts().size == 1
    form = "name=cy&password={password.percent_encode()}&code={code.percent_encode()}"
    replies = [
      sign_up_with("ann", code),
      sign_up_with("bo", code),
      anonymous().post("/join", form, :form),
    ]
    expect replies.map(reply => reply.status()) == [409, 200, 200]
    expect not replies.any(reply => reply.contains(code))
    expect since.places_reached(code).is_empty() and count_writes_containing(code) == 0
  })
}
