// Joining, logging in and out, appointing technicians and replacing the admin.
import error
import json { Json }
import server/account
import server/http { Anyone, NoLimit, Request, Response, SignedIn, Staff }
import server/members
import server/saved_state { Tx }
import server/verbs { Verbs }
import ./access
import ./roles { Role }
import ./state { database }

pub fn add_routes(edit router: http.Router<Text>) {
  router.write("POST /logout", log_out)
  router.write("PUT /members/:id/role", set_role)

  // These hash a password, so they get a longer time limit.
  router.with(members.slow, group => {
    group.write("POST /join", join)
    group.write("POST /login", log_in)
    group.write("PUT /password", change_password)
  })
}

// server/members limits the rate of these two itself.
fn join(_: Anyone<NoLimit>, request: Request) -> Response {
  members.sign_up_by_name(request, database)
}

fn log_in(_: Anyone<NoLimit>, request: Request) -> Response {
  members.log_in_by_name(request, database)
}

fn log_out(caller: SignedIn<Text>, request: Request) -> Response {
  members.log_out(request, caller, database)
}

data PasswordChange is Json { old_password: account.Password, new_password: account.Password }

// This ends all of the caller's sessions, and replies with a new token.
fn change_password(caller: SignedIn<Text>, request: Request, change: PasswordChange) -> Response {
  members.new_password(
    request,
    caller,
    change.old_password,
    change.new_password,
    database,
    (_, member) => member.to_response(),
  )
}

// Nobody outranks an admin, so one who was made here couldn't be dismissed here.
table Appointment | role: Role {
  customer        | :customer
  technician      | :technician
}

data NewRole { appointment: Appointment }
NewRole is Json { appointment as "role" }

fn set_role(caller: Staff<Text>, request: Request, id: Str, new: NewRole) -> Response {
  // Only an admin gives a role, and never an admin's. The numbers don't come from `Role`.
  claim before members.set_role(_, _, level) { caller.role >= 2 and level <= 1 }

  permission = access.to_appoint(caller)
  database.write(request, caller, (_, tx) => {
    _ = error.found(tx.members.get(id))
    members.set_role(edit tx, id, new.appointment.role.level, permission, database)
    http.empty(204)
  })
}

// Adds the admin that the settings name, unless that name has been used. The earlier admins are
// dismissed in the same change.
pub fn replace_admin_from_env() {
  members.add_admin_from_env_with(
    "ADMIN_NAME",
    "ADMIN_PASSWORD",
    database,
    role: Role.admin.level,
    (draft, admin) => dismiss_earlier_admins(edit draft.tx, admin),
  )
}

fn dismiss_earlier_admins(edit tx: Tx, admin: members.NewMember) {
  // This only makes customers, and only of earlier admins. The numbers don't come from `Role`.
  claim before members.set_role(_, id, level) {
    level == 0
      and id != admin.id
      and (old tx).members.list().items.any(member => member.id == id and member.role >= 2)
  }

  // It leaves none of them out.
  claim if succeeds {
    every member in (old tx).members.list().items {
      member.role < 2
        or member.id == admin.id
        or tx.members.new_roles().has(members.NewRole { id: member.id, role: 0 })
    }
  }

  for member in tx.members.list().items {
    if access.is_replaced_by(member, admin) {
      members.set_role(edit tx, member.id, Role.customer.level, members.allowed_by_app(), database)
    }
  }
}
