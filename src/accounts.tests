// Who gets an account, and what it takes to delete one.
import server/scenarios { anonymous }
import ./committee { sign_up, start_game, with_server }

with scenarios

test "a member who has just signed up needs their password to delete the account" {
  with_server(() => {
    ann = sign_up("ann")
    game = start_game([ann], years: 15)
    for body in [`{"password":"not my password"}`, "\{}", ""] {
      expect ann.call("DELETE", "/me", body).status() == 403
      expect ann.get(game).status() == 200
    }

    expect ann.call("DELETE", "/me", `{"password":"ann password"}`).status() == 204
    expect anonymous().post("/login", `{"name":"ann","password":"ann password"}`).status() == 401
  })
}
