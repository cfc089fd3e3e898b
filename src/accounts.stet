// The routes that create and delete an account, and that log in and out.
import error
import settings
import server/account
import server/http { Anyone, NoLimit, Request, Response, SignedIn }
import server/members
import server/verbs { Verbs }
import ./access { SignUpPolicy }
import ./state { database }

pub fn add_routes(edit router: http.Router<Text>) {
  router.write("POST /logout", log_out)

  // These hash a password, so they get a longer time limit.
  router.with(members.slow, group => {
    group.write("POST /join", create)
    group.write("POST /login", log_in)
    group.write("DELETE /me", delete)
  })
}

// server/members limits these two itself. Give any other route that lets anyone write a rate limit
// (`stet doc http.Limit`).
fn create(_: Anyone<NoLimit>, request: Request) -> Response {
  claim before members.sign_up_by_name { SignUpPolicy.check_code returned _ }

  // This comes first, so that a stranger can't learn which names are taken. A code that can't be
  // read counts as missing.
  code = account.text_if_sent(request, "code") catch error.Error { status: 400 | 415, .. } { none }
  settings.Given<SignUpPolicy>.get().check_code(code)
  members.sign_up_by_name(request, database)
}

fn log_in(_: Anyone<NoLimit>, request: Request) -> Response {
  members.log_in_by_name(request, database)
}

fn log_out(caller: SignedIn<Text>, request: Request) -> Response {
  members.log_out(request, caller, database)
}

// The account leaves its games in the same change, so nobody counts it as a member afterward.
fn delete(caller: SignedIn<Text>, request: Request) -> Response {
  // It takes the password, however recently they logged in.
  claim before members.remove_account { members.confirm_caller(by: caller, grace: 0s) returned _ }

  members.confirm_caller(request, caller, account.password_if_sent(request), database, grace: 0s)
  database.write(request, caller, (state, tx) => {
    tx.allow_when_full()
    state.forget_account(tx.user_id)
    members.remove_account(edit tx, caller.id, members.as_self(), database)
    http.empty(204)
  })
}
