// Signing up, logging in, changing passwords and appointing editors. An account is never deleted,
// since released episodes credit it.
import error
import json { Json }
import unicode
import server/account
import server/http { Anyone, NoLimit, Request, Response, SignedIn, Staff }
import server/members
import server/rules
import server/verbs { Verbs }
import ./state { actor_role, admin_role, database, editor_role }

pub fn add_routes(edit router: http.Router<Text>) {
  router.write("POST /logout", log_out)
  router.write("POST /logout/all", log_out_everywhere)
  router.write("PUT /editors/:name", appoint_editor)
  router.write("DELETE /editors/:name", remove_editor)

  // These hash a password, so they get a longer time limit.
  router.with(members.slow, group => {
    group.write("POST /join", join)
    group.write("POST /login", log_in)
    group.write("POST /password", change_password)
    group.write("PUT /accounts/:name/password", reset_password)
  })
}

// server/members limits the rate of these two itself.
fn join(_: Anyone<NoLimit>, request: Request) -> Response {
  members.sign_up_by_name(request, database)
}

fn log_in(_: Anyone<NoLimit>, request: Request) -> Response {
  members.log_in_by_name(request, database)
}

fn log_out(caller: SignedIn<Text>, request: Request) -> Response {
  members.log_out(request, caller, database)
}

fn log_out_everywhere(caller: SignedIn<Text>, request: Request) -> Response {
  // Under a key that's been used, the first reply would be sent again, and no session would end.
  database.write(request, rules.caller(caller).ignore_idempotency_key(), (_, tx) => {
    tx.allow_when_full()
    members.end_sessions(edit tx, caller.id, members.as_self(), database)
    http.empty(204)
  })
}

// A new password is read as text, since an `account.Password` can't be compared with a name.
data PasswordChange is Json { old_password: account.Password, new_password: Text }

fn change_password(caller: SignedIn<Text>, request: Request, sent: PasswordChange) -> Response {
  new_password = account.Password(sent.new_password)
  members.new_password(request, caller, sent.old_password, new_password, database, (_, member) => {
    check_differs_from_name(sent.new_password, member.name)
    member.to_response()
  })
}

data PasswordReset is Json { password: Text }

// The body is read last, so that an editor gets 403 whatever they send.
fn reset_password(
  caller: Staff<Text>,
  request: Request,
  name: Str,
  sent: http.Later<PasswordReset>,
) -> Response {
  // `as_staff` alone would let an editor take over an actor's account.
  claim if caller.role < 2 { members.set_password never called }

  if caller.role < admin_role {
    fail error.forbidden("only an admin sets someone's password")
  }

  member = error.found(database.members().any_by_name(name))
  if member.role >= admin_role { fail error.forbidden("an admin changes their own password") }

  password = sent.read().password
  check_differs_from_name(password, member.name)
  hash = members.hash_password(password, database)
  database.write(request, caller, (_, tx) => {
    members.set_password(edit tx, member.id, hash, members.as_staff(caller), database)
    http.empty(204)
  })
}

// server/members applies its other rules to every new password, but this one only at sign-up.
fn check_differs_from_name(password: Str, name: Str) {
  if without_case(password) == without_case(name) {
    fail error.bad_request("the password can't be the account's name", code: "bad_password")
  }
}

// Unlike `unicode.name_key`, sign-up takes the Turkish İ and ı for an i.
fn without_case(text: Str) -> Text {
  unicode.upper(unicode.lower_simple(unicode.nfc(unicode.trim(text))))
}

fn appoint_editor(caller: Staff<Text>, request: Request, name: Str) -> Response {
  set_role(caller, request, name, editor_role)
}

fn remove_editor(caller: Staff<Text>, request: Request, name: Str) -> Response {
  set_role(caller, request, name, actor_role)
}

fn set_role(caller: Staff<Text>, request: Request, name: Str, role: Int) -> Response {
  if caller.role < admin_role { fail error.forbidden("only the admin chooses editors") }

  database.write(request, caller, (_, tx) => {
    id = error.found(tx.members.any_by_name(name)).id
    members.set_role(edit tx, id, role, members.as_staff(caller), database)
    http.empty(204)
  })
}
