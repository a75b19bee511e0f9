// Signing up, logging in and out, and roles.
import error
import json { Json }
import server/config
import server/http { Anyone, NoLimit, Request, Response, SignedIn, Staff }
import server/members
import server/rules
import server/verbs { Verbs }
import /src/access { Role }
import /src/state { database }

pub fn add_routes(edit router: http.Router<Text>) {
  router.write("POST /logout", log_out)
  router.write("PUT /members/:name/role", set_role)

  // These hash a password, so they get a longer time limit.
  router.with(members.slow, group => {
    group.write("POST /join", join)
    group.write("POST /login", log_in)
  })
}

// server/members limits the rate of these two itself.
fn join(_: Anyone<NoLimit>, request: Request) -> Response {
  members.sign_up_by_name(request, database)
}

fn log_in(_: Anyone<NoLimit>, request: Request) -> Response {
  members.log_in_by_name(request, database)
}

fn log_out(caller: SignedIn<Text>, request: Request) -> Response {
  members.log_out(request, caller, database)
}

data NewRole is Json { role: Role }

fn set_role(caller: Staff<Text>, request: Request, name: Str, new: NewRole) -> Response {
  access.check_admin(caller)

  // A removal has to work when memory is short, so it then saves nothing about idempotency keys.
  // The library still withholds a member's stored responses for as long as their role is lower.
  is_removal = not access.is_staff(new.role.rank)
  keeps_keys = not is_removal or config.has_memory_for_growth()
  by = if keeps_keys { rules.staff(caller) } else { rules.staff(caller).ignore_idempotency_key() }
  database.write(request, by, (state, tx) => {
    member = error.found(access.member_named(tx, name))
    permission = access.permission_to_set_role(caller, tx, member)
    members.set_role(edit tx, member.id, new.role.rank, permission, database)
    if is_removal {
      tx.allow_when_full()
      if keeps_keys { tx.withhold_stored_responses(member.id) }
      state.end_stint(member.id, tx.now)
    }

    http.empty(204)
  })
}
