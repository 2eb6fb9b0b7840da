// Staff accounts. Nobody signs up: an admin adds each person. Customers need no account.
import error
import json { Json }
import server/account
import server/http { Anyone, Created, NoLimit, Reply, Request, Response, SignedIn, Staff }
import server/members
import server/verbs { Verbs }
import ./paging { Listing, Wanted }
import ./state { admin_rank, database, Role, State }

pub fn add_routes(edit router: http.Router<Text>) {
  router.write("POST /logout", log_out)
  router.read("GET /staff", list_people)
  router.write("PUT /staff/:id/roles", set_roles)
  router.write("DELETE /staff/:id", remove_person)

  // These hash a password, so they get a longer time limit.
  router.with(members.slow, group => {
    group.write("POST /login", log_in)
    group.write("PUT /me/password", change_password)
    group.write("POST /staff", add_person)
  })
}

// An admin can only remove someone of a lower rank, so each new admin outranks all the earlier
// ones.
pub fn next_admin_rank() -> Int {
  highest = database.members().list().items.map(member => member.role).max() else 0
  max(highest + 1, admin_rank)
}

// server/members limits the rate of these itself.
fn log_in(_: Anyone<NoLimit>, request: Request) -> Response {
  members.log_in_by_name(request, database)
}

fn log_out(caller: SignedIn<Text>, request: Request) -> Response {
  members.log_out(request, caller, database)
}

data PasswordChange is Json { old_password: account.Password, new_password: account.Password }

fn change_password(caller: SignedIn<Text>, request: Request, change: PasswordChange) -> Response {
  members.new_password(
    request,
    caller,
    change.old_password,
    change.new_password,
    database,
    (_, member) => member.to_response(),
  )
}

data NewPerson is Json { name: Text, password: Text, roles: List<Role> }
data Person is Json { id: Text, name: Text, roles: List<Role> }

fn without_repeats(roles: [Role]) -> List<Role> { Role.all.filter(role => roles.has(role)) }

fn add_person(admin: Staff<Text>, request: Request, new: NewPerson) -> Response {
  password = members.hash_password(new.password, database)
  roles = without_repeats(new.roles)
  database.write(request, admin, (state, tx) => {
    member = members.add_account(edit tx, new.name, password, database)
    state.roles.put(member.id, roles)
    Created(Person { id: member.id, name: member.name, roles }).respond()
  })
}

fn list_people(_: Staff<Text>, wanted: Wanted) -> Listing<Person> {
  state = database.state()
  page = database.members().list(wanted.from, wanted.limit)
  people = page.items.map(member => Person {
    id: member.id,
    name: member.name,
    roles: state.roles_of(member.id),
  })

  Listing { items: people, next: page.next }
}

data NewRoles is Json { roles: List<Role> }

fn set_roles(admin: Staff<Text>, request: Request, id: Str, new: NewRoles) -> Response {
  roles = without_repeats(new.roles)
  database.write(request, admin, (state, tx) => {
    member = error.found(tx.members.get(id))
    state.roles.put(id, roles)

    // A repeated request mustn't show what they may no longer see.
    tx.withhold_stored_responses(id)
    http.json_of(200, Person { id, name: member.name, roles })
  })
}

// What they recorded stays, since it's the company's evidence.
fn remove_person(admin: Staff<Text>, request: Request, id: Str) -> Response {
  database.write(request, admin, (state, tx) => {
    members.remove_account(edit tx, id, members.as_staff(admin), database)
    state.roles.remove(id)
    http.empty(204)
  })
}
