// Joining, logging in and granting roles. Anyone may join, but can do nothing without a role.
// Accounts are never deleted, since rulings and signatures name them.
import error
import json { Json }
import server/http { Anyone, NoLimit, Request, Response, SignedIn, Staff }
import server/members
import server/verbs { Verbs }
import ./access { Role, admin_rank, member_rank }
import ./pages
import ./state { database }

pub fn add_routes(edit router: http.Router<Text>) {
  router.write("POST /logout", log_out)
  router.read("GET /me", show_self)
  router.read("GET /members", list)
  router.write("PUT /members/:id/roles", set_roles)

  // These hash a password, so they get a longer time limit.
  router.with(members.slow, group => {
    group.write("POST /join", join)
    group.write("POST /login", log_in)
  })
}

// If ADMIN_NAME is new, this adds that admin and demotes every earlier one in the same change,
// since a leaked password can't be changed. They stay members, and keep the roles that they were
// granted.
pub fn replace_admins_from_env() {
  members.add_admin_from_env_with(
    "ADMIN_NAME",
    "ADMIN_PASSWORD",
    database,
    admin_rank,
    (draft, new) => {
      for member in draft.tx.members.list().items {
        if member.role >= admin_rank and member.id != new.id {
          members.set_role(
            edit draft.tx,
            member.id,
            member_rank,
            members.allowed_by_app(),
            database,
          )
        }
      }
    },
  )
}

// server/members limits the rate of these two itself.
fn join(_: Anyone<NoLimit>, request: Request) -> Response {
  members.sign_up_by_name(request, database)
}

fn log_in(_: Anyone<NoLimit>, request: Request) -> Response {
  members.log_in_by_name(request, database)
}

fn log_out(caller: SignedIn<Text>, request: Request) -> Response {
  members.log_out(request, caller, database)
}

data MemberView is Json { id: Text, name: Text, roles: List<Role> }

fn view(member: members.Member) -> MemberView {
  roles = database.state().roles.get(member.id) else []
  MemberView { id: member.id, name: member.name, roles }
}

fn show_self(caller: SignedIn<Text>) -> MemberView {
  view(error.found(database.members().get(caller.id)))
}

fn list(_: Staff<Text>, wanted: pages.Wanted) -> pages.Page<MemberView> {
  page = database.members().list(wanted.from, wanted.limit)
  pages.Page { items: page.items.map(member => view(member)), next: page.next }
}

data NewRoles is Json { roles: List<Role> }

fn set_roles(admin: Staff<Text>, request: Request, id: Str, new: NewRoles) -> Response {
  database.write(request, admin, (state, tx) => {
    member = error.found(tx.members.get(id))
    roles = Role.all.filter(role => new.roles.has(role))
    state.roles.put(id, roles)

    // Otherwise an old idempotency key would still fetch a reply that they may no longer see.
    tx.withhold_stored_responses(id)
    http.json_of(200, MemberView { id, name: member.name, roles })
  })
}
