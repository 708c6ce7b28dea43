// Logging in, roles, and adding and removing people.
import json
import tasks
import server/scenarios { Reply, TestClient, anonymous, kill, start }
import /src/accounts { Role }
import /src/main { before_warnings, start_server, with_old_data, with_server }
import ./requests { add_person, join, log_in, new_person, put_type }
import ./shops { required_name }

with scenarios

fn login_status(name: Str) -> Int {
  anonymous().post("/login", "name={name}&password={name}+password", :form).status()
}

data Seen is json.Json { id: Text, name: Text, role: Role }

fn people_seen_by(admin: TestClient) -> List<Seen> {
  json.decode<List<Seen>>(admin.get("/people").json_at("people"))
}

fn id_seen_by(admin: TestClient, name: Str) -> Text {
  people_seen_by(admin).first_where(seen => seen.name == name)?.id else panic("they aren't listed")
}

// Returns each person's name and `added_by`, as in `bea "ann"`, in the order of their names.
fn adders_seen_by(admin: TestClient) -> List<Text> {
  reply = admin.get("/people")
  List
    .filled_by(reply.int_at("people.size"), i => {
      "{reply.text_at("people.{i}.name")} {reply.json_at("people.{i}.added_by")}"
    })
    .sorted()
}

// Roles and passwords

test "an editor can't define a type or add a person" {
  with_server(_ => {
    (ada, ed) = (join("ada", :admin), join("ed", :editor))
    expect put_type(ed, "product", [required_name]).status() == 403
    expect ed.post("/people", new_person("eve", :editor)).status() == 403
    expect ed.get("/people").status() == 403
    expect put_type(ada, "product", [required_name]).status() == 201
    expect ada.post("/people", new_person("eve", :editor)).status() == 201
    expect ada.get("/people").int_at("people.size") == 4
  })
}

test "nobody gives a role above their own, and an administrator can't remove another" {
  with_server(olga => {
    (ada, al_id) = (join("ada", :admin), add_person("al", :admin))
    expect ada.post("/people", new_person("eve", :owner)).status() == 403
    expect ada.get("/people").int_at("people.size") == 3
    expect ada.delete("/people/{al_id}").status() == 403

    al = log_in("al")
    expect olga.delete("/people/{al_id}").status() == 204
    expect al.get("/people").status() == 401
    expect olga.post("/people", new_person("eve", :owner)).status() == 201
  })
}

test "a new password ends the old one and its sessions" {
  with_server(_ => {
    ed = join("ed", :editor)
    body = `{"old_password":"ed password","new_password":"only I know this"}`
    expect ed.post("/password", body).status() == 200
    expect ed.post("/logout", "").status() == 401
    expect anonymous().post("/login", "name=ed&password=ed+password", :form).status() == 401
    expect anonymous().post("/login", "name=ed&password=only+I+know+this", :form).status() == 200
  })
}

// Removing people

test "an owner removes another owner, who stays out after a restart" {
  with_server(olga => {
    (otto, ann) = (join("otto", :owner), join("ann", :admin))
    otto_path = "/people/{id_seen_by(olga, "otto")}"
    expect ann.delete(otto_path).status() == 403
    expect olga.delete("/people/{id_seen_by(olga, "olga")}").status() == 403
    expect olga.delete(otto_path).status() == 204
    expect otto.get("/types").status() == 401 and login_status("otto") == 401
    kill()
    start([])
    expect otto.get("/types").status() == 401 and login_status("otto") == 401
    expect olga.delete(otto_path).status() == 404
  })
}

test "a new OWNER_NAME replaces a lost owner, whom the old settings don't bring back" {
  with_server(_ => {
    start(["OWNER_NAME=nora", "OWNER_PASSWORD=nora password"])
    nora = log_in("nora")
    expect adders_seen_by(nora) == [`nora null`, `olga null`]
    expect nora.delete("/people/{id_seen_by(nora, "olga")}").status() == 204
    start(["OWNER_NAME=olga", "OWNER_PASSWORD=olga password"])
    expect login_status("olga") == 401
    expect people_seen_by(nora).map(seen => seen.name) == ["nora"]
  })
}

test "an owner removes anyone else, an administrator only editors, and nobody themselves" {
  (role, other_role) = (each(Role.all), each(Role.all))
  with_server(olga => {
    (remover, other) = (join("rem", role), join("other", other_role))
    expect remover.delete("/people/{id_seen_by(olga, "rem")}").status() == 403

    is_allowed = (role, other_role) is (:owner, _) | (:admin, :editor)
    reply = remover.delete("/people/{id_seen_by(olga, "other")}")
    expect reply.status() == if is_allowed { 204 } else { 403 }
    expect other.get("/types").status() == if is_allowed { 401 } else { 200 }
    expect login_status("other") == if is_allowed { 401 } else { 200 }
    expect remover.get("/types").status() == 200
  })
}

// Adds owners until there are this many, and returns a client and the id of each.
fn join_as_owners(count: Size) -> List<(TestClient, Text)> {
  names = ["olga", "otto", "oona"].first_items(count)
  for name in names[1..] { _ = add_person(name, :owner) }
  names.map(name => (log_in(name), id_seen_by(log_in("olga"), name)))
}

// Has each of these owners remove the next, all at once. Returns the replies.
fn remove_in_a_ring(owners: [(TestClient, Text)]) -> List<Reply> {
  tasks.map_index(owners.size, i => owners[i].0.delete("/people/{owners[(i + 1) % owners.size].1}"))
}

fn count_still_in(owners: [(TestClient, Text)]) -> Int {
  owners.count(((client, _)) => client.get("/people").status() == 200)
}

test "if owners remove each other at once, one of them stays" {
  count = each(2, 3)
  start_server(() => {
    owners = join_as_owners(count)
    statuses = simulate(only: [], () => remove_in_a_ring(owners)).map(reply => reply.status())
    removed = statuses.count(status => status == 204)
    expect 1 <= removed < count and count_still_in(owners) == count - removed
    expect statuses.all(status => status is 204 | 401)
  })
}

test "whatever fails, two owners who remove each other aren't both removed" {
  set_time_limit(120s)
  start_server(() => {
    owners = join_as_owners(2)
    replies = simulate(() => remove_in_a_ring(owners))
    expect count_still_in(owners) >= 1
    for i, reply in replies {
      if reply.end is :status(204) { expect owners[1 - i].0.get("/people").status() == 401 }
    }
  })
}

// Who added whom

test "those whom a removed administrator added can be picked out" {
  with_server(olga => {
    ann = join("ann", :admin)
    expect ann.post("/people", new_person("bea", :admin)).status() == 201
    expect ann.post("/people", new_person("ed", :editor)).status() == 201
    expect olga.delete("/people/{id_seen_by(olga, "ann")}").status() == 204
    kill()
    start([])
    expect adders_seen_by(olga) == [`bea "ann"`, `ed "ann"`, `olga null`]
  })
}

test "nobody is said to have added the people in earlier data" {
  with_old_data(before_warnings, nora => {
    expect adders_seen_by(nora) == [`ann null`, `nora null`, `olga null`]
  })
}

// With so few names, one is often removed and then given to someone new.
type Colleague = olga | ann | bea
type StaffChange = add(by: Size, Colleague, Role) | remove(by: Size, Size) | restart
type StaffChanges = List<StaffChange> where it.size <= 12
data Known { client: TestClient, id: Text, name: Text, added_by: Text }

test "each person is listed with whoever added them, whatever happens later" (
  changes: StaffChanges,
) {
  set_time_limit(120s)
  with_server(olga => {
    var known: List<Known> = [
      Known { client: olga, id: id_seen_by(olga, "olga"), name: "olga", added_by: "null" },
    ]
    for change in changes {
      match change {
        :add(by, colleague, role) => {
          (adder, name) = (known[by % known.size], colleague.name)
          reply = adder.client.post("/people", new_person(name, role))
          if reply.status() != 201 { continue }
          added_by = json.quote(adder.name)
          known.push(Known { client: log_in(name), id: reply.text_at("id"), name, added_by })
        }
        :remove(by, whom) => {
          reply = known[by % known.size].client.delete("/people/{known[whom % known.size].id}")
          if reply.status() == 204 { _ = known.remove(whom % known.size) }
        }
        :restart => start([])
      }
    }

    admin = known.first_where(each => each.client.get("/people").status() == 200)
      else panic("an owner always stays")
    expect adders_seen_by(admin.client) == known.map(each => "{each.name} {each.added_by}").sorted()
  })
}
