// Staff accounts. Nobody signs up: an admin adds each person. Customers need no account.
import json { Json }
import server/http { Anyone, Created, NoLimit, Reply, Request, Response, SignedIn, Staff }
import server/members
import server/verbs { Verbs }
import ./state { database, Role }

pub fn add_routes(edit router: http.Router<Text>) {
  router.write("POST /logout", log_out)

  // These hash a password, so they get a longer time limit.
  router.with(members.slow, group => {
    group.write("POST /login", log_in)
    group.write("POST /staff", add_person)
  })
}

// server/members limits the rate of these itself.
fn log_in(_: Anyone<NoLimit>, request: Request) -> Response {
  members.log_in_by_name(request, database)
}

fn log_out(caller: SignedIn<Text>, request: Request) -> Response {
  members.log_out(request, caller, database)
}

data NewPerson is Json { name: Text, password: Text, roles: List<Role> }
data Person is Json { id: Text, name: Text, roles: List<Role> }

fn without_repeats(roles: [Role]) -> List<Role> { Role.all.filter(role => roles.has(role)) }

fn add_person(admin: Staff<Text>, request: Request, new: NewPerson) -> Response {
  password = members.hash_password(new.password, database)
  roles = without_repeats(new.roles)
  database.write(request, admin, (state, tx) => {
    member = members.add_account(edit tx, new.name, password, database)
    state.roles.put(member.id, roles)
    Created(Person { id: member.id, name: member.name, roles }).respond()
  })
}
