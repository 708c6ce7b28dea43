// Roles, logging in and out, and the people whom administrators add.
import format
import json { Json }
import server/account
import server/http { Anyone, NoLimit, Request, Response, SignedIn, Staff }
import server/members
import server/verbs { Verbs }
import ./state { database }

// A role includes those of lower rank. An owner is an administrator who may remove anyone else.
pub table Role | rank: Int {
  editor       | 0
  admin        | 1
  owner        | 2
}

pub fn add_routes(edit router: http.Router<Text>) {
  router.write("POST /logout", log_out)
  router.read("GET /people", list_people)
  router.write("DELETE /people/:id", remove_person)

  // These hash a password, so they get a longer time limit.
  router.with(members.slow, group => {
    group.write("POST /login", log_in)
    group.write("POST /password", change_password)
    group.write("POST /people", add_person)
  })
}

// server/members limits the rate of logins itself.
fn log_in(_: Anyone<NoLimit>, request: Request) -> Response {
  members.log_in_by_name(request, database)
}

fn log_out(caller: SignedIn<Text>, request: Request) -> Response {
  members.log_out(request, caller, database)
}

data NewPassword is Json { old_password: account.Password, new_password: account.Password }

fn change_password(caller: SignedIn<Text>, request: Request, sent: NewPassword) -> Response {
  members.new_password(
    request,
    caller,
    sent.old_password,
    sent.new_password,
    database,
    (_, member) => { http.json_of(200, person(member)) },
  )
}

data Person is Json { id: Text, name: Text, role: Role }

fn person(member: members.Member) -> Person {
  role = Role.all.first_where(each => each.rank == member.role) else panic("every rank is a Role's")
  Person { id: member.id, name: member.name, role }
}

data Listed { person: format.Flat<Person>, added_by: Text? }
Listed is Json { writes_null = true }

data People is Json { people: List<Listed> }

// The members are read first, so the State is late enough to say who added each of them.
fn list_people(_: Staff<Text>) -> People {
  everyone = database.members().list().items
  state = database.state()
  People {
    people: everyone.map(member => Listed {
      person: format.Flat(person(member)),
      added_by: state.added_by.get(member.id),
    }),
  }
}

data NewPerson is Json { name: Text, password: Text, role: Role }

// `as_staff` refuses a role that's above the caller's.
fn add_person(caller: Staff<Text>, request: Request, new: NewPerson) -> Response {
  hash = members.hash_password(new.password, database)
  database.write(request, caller, (state, tx) => {
    adder = tx.members.get(tx.user_id) else panic("a change's caller is a member")
    member = members.add_account(edit tx, new.name, hash, database)
    state.added_by.insert(member.id, adder.name)
    members.set_role(edit tx, member.id, new.role.rank, members.as_staff(caller), database)
    http.json_of(201, Person { id: member.id, name: member.name, role: new.role })
  })
}

// `as_staff` only covers those whom the caller outranks, so it would never let an owner be removed.
fn remove_person(caller: Staff<Text>, request: Request, id: Str) -> Response {
  database.write(request, caller, (_, tx) => {
    permission = if are_two_owners(tx.members, tx.user_id, id) {
      members.allowed_by_app()
    } else {
      members.as_staff(caller)
    }

    members.remove_account(edit tx, id, permission, database)
    http.empty(204)
  })
}

// Ask this inside the change, so that of two owners who remove each other, one is already gone.
fn are_two_owners(people: members.Members, first_id: Str, second_id: Str) -> Bool {
  first_id != second_id and [first_id, second_id].all(id => people.get(id)?.role == Role.owner.rank)
}
