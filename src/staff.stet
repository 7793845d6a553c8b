// The accounts of the operator's staff.
import json { Json }
import server/account
import server/db { Tx }
import server/http { Anyone, NoLimit, Request, Response }
import server/idempotency_sql
import server/members
import server/members_sql
import server/verbs { Verbs }
import ./access { Admin, Role, Support, accounts }

pub fn add_routes(edit router: http.Router<Text>) {
  router.write("POST /logout", log_out)
  router.read("GET /staff", list_staff)
  router.change("POST /staff/:id/disable", disable)

  // These hash a password, so they get a longer time limit.
  router.with(members.slow, group => {
    group.write("POST /login", log_in)
    group.write("POST /password", change_password)
    group.write("POST /staff", add_staff)
  })
}

// A name that hasn't been used before is added above every role and every account, so that they
// can disable anyone, even an earlier admin from the settings.
pub fn add_admin_from_settings() {
  var highest = Role.admin.rank
  for member in members_sql.list().items { highest = max(highest, member.role) }

  // Look after reading the ranks, in case another copy is adding the same admin.
  if Env.get("ADMIN_NAME") is some(name) and members_sql.by_name(name) is not none {
    warn_unless_working_admin()
  } else {
    members.add_admin_from_env("ADMIN_NAME", "ADMIN_PASSWORD", accounts, highest + 1)
  }
}

// This is for a name that's taken, so the library adds nobody and changes nobody's rank. It only
// logs a warning if that account is disabled, or is below the rank that it's passed.
fn warn_unless_working_admin() {
  members.add_admin_from_env("ADMIN_NAME", "ADMIN_PASSWORD", accounts, Role.admin.rank)
}

// server/members slows down guessers itself.
fn log_in(_: Anyone<NoLimit>, request: Request) -> Response {
  members.log_in_by_name(request, accounts)
}

fn log_out(staff: Support, request: Request) -> Response {
  members.log_out(request, http.caller_of_staff(staff), accounts)
}

data PasswordChange is Json { old_password: account.Password, new_password: account.Password }

// This ends the caller's logins, and replies with a new token.
fn change_password(staff: Support, request: Request, form: PasswordChange) -> Response {
  (current, new) = (form.old_password, form.new_password)
  members.new_password(
    request,
    http.caller_of_staff(staff),
    current,
    new,
    accounts,
    (_, member) => { member.to_response() },
  )
}

data NewStaff is Json { name: Text, password: Text, role: Role }

fn add_staff(admin: Admin, request: Request, new: NewStaff) -> Response {
  hash = members.hash_password(new.password, accounts)
  idempotency_sql.write(request, http.caller_of_staff(admin.staff), tx => {
    member = members.add_account(edit tx, new.name, hash, accounts)
    members.set_role(edit tx, member.id, new.role.rank, members.as_staff(admin.staff), accounts)
    http.json(201, json.object().put("id", member.id).finish())
  })
}

data StaffView is Json { id: Text, name: Text, role: Role?, is_disabled: Bool }

fn list_staff(_: Admin) -> List<StaffView> {
  members_sql.list().items.map(member => StaffView {
    id: member.id,
    name: member.name,
    role: access.role_with_rank(member.role),
    is_disabled: member.disabled,
  })
}

// For someone who has left. An admin can only disable those of a lower rank.
fn disable(admin: Admin, edit tx: Tx, id: Str) {
  members.disable(edit tx, id, members.as_staff(admin.staff), accounts)
}
