# Sandboxed record scripts

This is an HTTP service for a team that keeps its own kinds of records, such as products and orders,
and wants small rules about them, such as lowering the stock when an order is saved. Administrators
define the record types, and attach scripts to them in a small language. When an editor saves a record,
a script can adjust it, refuse it or write other records, which sets off more scripts. All of that
shares one budget of steps, and is saved together or not at all.

A *batch* saves several records as one, and a *check* is a script that judges how a save leaves them.
A *trial* shows what a save would do, and keeps nothing.

## Running it

Build the server and start it:

    stet build
    OWNER_NAME=olga OWNER_PASSWORD='a long password' tmp/main

It listens on 127.0.0.1:8080 and keeps its data in the folder `data`. To change those, set `HOST`, `PORT`
and `DATA`. The owner is its first administrator.

Then run this in another terminal, with curl 7.82 or later. It logs in, defines products and orders, and
attaches a script that has each order lower the stock. It adds 3 of tea, tries an order for 2, and then
places that order twice.

```sh
TOKEN=$(curl -s 127.0.0.1:8080/login --json '{"name": "olga", "password": "a long password"}' |
  sed 's/.*"token":"\([^"]*\)".*/\1/')
api() { curl -s -w '\n' -X "$1" "127.0.0.1:8080$2" -H "Authorization: Bearer $TOKEN" --json "$3"; }

api PUT /types/product '{"fields": {"name": {"kind": "text", "required": true}, "stock": {"kind": "number"}}}'
api PUT /types/order '{"fields": {"product": {"kind": "number"}, "quantity": {"kind": "number"}}}'
api PUT /scripts/lower_stock '{
  "type": "order", "when": "after", "on": ["create"], "grants": {"product": "write"},
  "source": "let item = get(product, record.product)\nif item.stock < record.quantity { refuse \"only \" + text(item.stock) + \" left\" }\nupdate(product, item.id, stock: item.stock - record.quantity)"
}'

api POST /records/product '{"fields": {"name": "tea", "stock": 3}}'
api POST /trial '{"action": "create", "type": "order", "fields": {"product": 1, "quantity": 2}}'
api POST /records/order '{"fields": {"product": 1, "quantity": 2}}'
api POST /records/order '{"fields": {"product": 1, "quantity": 2}}'
```

The first order gets 201, and its `changes` show the stock going from 3 to 1. The second gets 422 and
`{"error":"refused","message":"only 1 left","script":"lower_stock","line":2}`, and saves nothing.

The next example goes on from there. It gives orders lines, attaches a check that an order has at least
one, and saves an order with its two lines in a batch.

```sh
api DELETE /scripts/lower_stock
api DELETE /records/order/1
api PUT /types/order '{"fields": {"customer": {"kind": "text"}}}'
api PUT /types/line '{"fields": {"order": {"kind": "number"}, "product": {"kind": "number"}}}'
api PUT /scripts/has_lines '{
  "type": "order", "when": "check", "on": ["create"], "grants": {"line": "read"},
  "source": "if len(find(line, order: record.id)) == 0 { refuse \"no lines\" }"
}'

api POST /records/product '{"fields": {"name": "jam"}}'
api POST /batch '{"writes": [
  {"action": "create", "type": "order", "as": "o", "fields": {"customer": "cafe"}},
  {"action": "create", "type": "line", "fields": {"order": {"ref": "o"}, "product": 1}},
  {"action": "create", "type": "line", "fields": {"order": {"ref": "o"}, "product": 2}}]}'
api POST /records/order '{"fields": {"customer": "cafe"}}'
```

The batch gets 200 and `"ids":[2,1,2]`. The order by itself gets 422 and "no lines".

## Routes

| Route | Who | Body, and what it does |
|-|-|-|
| `POST /login` | anyone | `name`, `password`. Returns a bearer `token` |
| `POST /logout` | everyone | |
| `POST /password` | everyone | `old_password`, `new_password`. Returns a new `token` |
| `GET`, `POST /people` | admins | `name`, `password`, and a `role` up to the caller's: `editor`, `admin` or `owner`. The list gives each person's `added_by` |
| `DELETE /people/:id` | admins | An owner removes anyone else, and an administrator only editors. Nobody removes themselves |
| `GET /types`, `/types/:name` | everyone | |
| `PUT`, `DELETE /types/:name` | admins | `fields`, each with a `kind` (`text`, `number` or `bool`) and optionally `required` and a `default` (see Defaults). 409 if a record wouldn't fit, or if a script stands in the way (see Changing a type) |
| `GET /scripts`, `/scripts/:name` | admins | A script that couldn't be attached now has a `warning` (see Looking after a server) |
| `PUT`, `DELETE /scripts/:name` | admins | `type`, `when` (`before`, `after` or `check`), `on` (any of `create`, `update`, `delete`), `source`, and optionally `order` and `grants` |
| `GET /records/:type`, `/records/:type/:id` | everyone | A list takes `?limit=`, and `?from=` with the last page's `next`, or empty for the first page |
| `POST /records/:type` | everyone | `fields` |
| `PATCH`, `DELETE /records/:type/:id` | everyone | `fields` to change. A null empties one |
| `POST /trial` | everyone | `action` and `type`, and `id` and `fields` as the action needs them |
| `POST /batch`, `/batch/trial` | everyone | `writes`, a list of 1 to 500, each as `/trial` takes it (see Batches) |
| `GET /healthz` | anyone | |

"Everyone" is everyone who has logged in. There is one team, so they may all read, save and try records
of every type.

A save returns the record's `id` and final `fields`, the `steps` that it took, and its `changes`. Those
list each record that ended up different, as it was `before` and `after`. A save that a script stops
gets 422, with the `error` `refused`, `script_failed` or `out_of_steps`, and a `message`, `script` and
`line`. To retry a save safely within a day, send an `Idempotency-Key` header.

A trial returns 200 with that same `problem` or null, `steps`, `changes` and the `trace`. That lists
each script's `start` and `end`, and every `set` of a variable, `test` of a condition, `adjust`,
`read`, `write` and `log`, with its script, its line and the steps spent so far. So a trial shows an
editor the values that scripts work with, and **a script can't keep a secret.**

A page of records stops at about 1 MB, so it can be shorter than `limit` and still have a `next`. Keep
reading until `next` is null. A `next` still works after a restart, and after records are deleted. A
`from` that's made up, damaged or another type's gets 400 `bad_request`, with the `field` "from".

## Scripts

This script runs after an order is deleted. It removes the order's lines, and leaves a note of that.

    let count = 0  # A comment begins with a hash.
    for line in find(order_line, order: old.id) {
      delete(order_line, line.id)
      count = count + 1
    }
    if count > 0 { create(audit, note: "removed " + text(count) + " lines") }

| | |
|-|-|
| Values | `null`, `true`, `false`, whole numbers, `"text"` with `\"`, `\\` and `\n`, and the records and lists that the calls below return |
| Given | `record` (null in a delete), `old` (null in a create) and `action`. Read a field as `record.stock` or `record.id` |
| Statements | `let x = e`, `x = e`, `if e {} else if e {} else {}`, `while e {}`, `for x in list {}`, `break`, `return`, `log e`, `refuse e` |
| Operators, loosest first | `or`; `and`; `not`; `==` `!=` `<` `<=` `>` `>=`; `+` `-`; `*` `/` `%`; a leading `-`. `+` also joins texts, and `/` rounds toward zero |
| Functions | `text(e)`, and `len(e)` of a text or a list |
| Adjusting, in a before script | `record.field = e` |
| Reading, with a `read` or `write` grant | `get(type, id)`, which may be null, and `all(type)` and `find(type, field: e)`, in the order of their ids |
| Writing, in an after script with a `write` grant | `create(type, field: e, …)`, `update(type, id, field: e, …)` and `delete(type, id)`. The first two return the record |

Nothing is converted for you. Mixing kinds, overflowing 64 bits or dividing by zero fails the script.

A `return` or a `break` takes no value, and must be the last statement of its block. Attaching a
script with a statement after one gets 400, with that statement's line.

A comment runs from `#` to the next line feed, which may be that of a CR LF. Attaching a script gets 400,
with the comment's line, if a comment holds something else that can look like the end of a line: a
carriage return that no line feed follows, U+000B, U+000C, U+0085, U+2028 or U+2029. A quoted text may
hold those.

**A script must suit its actions.** Attaching one gets 400, with the line, even if that line never runs:
- if it's on deletes and adjusts its record, whatever other actions it's on;
- if it's only on deletes and reads `record.` anything;
- if it's only on creates and reads `old.` anything.

That rule has a limit: a script on several actions can still read from a null when it runs, which fails
the save. So guard such a read, as in `if old != null { log old.total }`. A read through a variable, after
`let was = old`, is also only checked when it runs.

**The order is fixed.** A write runs its before scripts at once, is checked against its type, and is
made. Its after scripts then wait in a queue, behind the running script and those of earlier writes.
A write's scripts run by their `order`, and then by name. A write that changes nothing runs no after
scripts. `record`, `old` and what a call returned don't follow later writes, so use `get` for that.

**Checks run last,** in every save and trial, once all of its writes and after scripts are done. They
run for each record in `changes`, in that order, whoever changed it, and one record's run by their
`order` and then by name. `old` is the record before the whole save, `record` is as the save leaves
it, and the action follows from those two. So a record that's created and then updated is a `create`,
and one that ends as it began has no checks. A check may read, `log` and `refuse`, but can't adjust,
write or have a `write` grant. It isn't run when a record that it only reads changes: `has_lines`
above doesn't stop an order's last line from being deleted, which takes a check on lines.

**A required field is checked after all of a write's before scripts,** so any of them may fill it in.
If it's missing then, but had a value when they began, the answer is 422 `script_failed`, with the
script and line that last took a value out of it. If it had none, the write is at fault: a person
gets 400 `invalid`, and a script fails at the line of its write.

**A save has 100,000 steps.**

| This | Costs |
|-|-|
| Starting a script, a statement, or a turn of a `for` | 1 |
| An expression, and each one inside it. A run such as `a + b - c` is one, with three inside | 1, and 1 for each whole 64 bytes of a text that it gives or goes on from |
| `get`, `all` or `find` | 5 more, and 1 for each record in a list |
| A write, including the person's own | 10 more, and the record's size both before and after |
| An adjustment | The record's size, which is 4 for each field that isn't null and 1 for each whole 64 bytes of a text |

There may be 200 types of 50 fields, and 500 scripts of 16,000 bytes, nested 32 deep. A text has up to
4,000 bytes. A name has up to 40 lower-case letters, digits and underscores, and begins with a letter.

## Batches

A batch is one save, with one budget and a body of up to 2 MB. Its writes are made in order, and all
the before and after scripts that one sets off end before the next begins. It returns 200 with `ids`,
one for each write, `steps` and `changes`. Those compare the start with the end, and list each record
once, in the order that they first changed.

A create may have a name, as in `"as": "o"`. A later write may give `{"ref": "o"}` as its `id` or as a
field's value, which stands for that record's id and costs no steps. Both routes answer 400 before
anything runs if a write is malformed, a name is given twice or not on a create, a `ref` has no
earlier create, or an `id` refers to a create of another type.

Otherwise a batch fails as a single save does. Its problem, and each entry in its trial's trace, has
the `write` that led to it, counted from 1. Those of a check have none.

## Defaults

A field may have a default, as two of these do:

```sh
api PUT /types/delivery '{"fields": {
  "customer": {"kind": "text"},
  "status": {"kind": "text", "required": true, "default": "new"},
  "rush": {"kind": "bool", "default": false}}}'
api POST /records/delivery '{"fields": {"customer": "cafe", "rush": null}}'
```

That saves `{"customer":"cafe","status":"new"}`. A create that leaves a field out gets its default,
whether it's a person's, a batch's, a script's or a trial's. A value that's given wins, and so does a
null, which leaves the field empty. An update never applies a default, and changing or removing one
doesn't alter the records that got it.

Defaults go in before the before scripts run, as if the writer had sent them. They count in the
record's size and cost no other steps, so a script pays for no expression, as it would to give one.

A default must be a value that its field could hold, or the definition gets 400. A `default` of null
is the same as none, and a type's replies show only those that it has. A definition's body may have
up to 2 MB, so every field can have the longest text.

## Changing a type

A script *uses* a field if it sets it, finds by it, or reads it from `record` or `old`. Any other
`.name`, as through a variable or a call, uses `name` in the script's own type and in every type that
it's granted.

- A field that a script uses can't be removed, or change its kind.
- A field can't become required, or be added as required, while a script's `create` of that type
  leaves it out, unless it has a default, or a before script on that type's creates sets it somewhere.
- Taking the default from a field that stays required is judged, and refused, as making it required.

A refusal is 409 `conflict`, names the script, the field and the line, and changes nothing. Only the
fields that the change removes, adds or alters count.

A default isn't given to the records that are already there. So even with one, a field can't be
required while a stored record lacks it. Add it as optional, fill in those records, and then require it.

This rule is simple, and has two limits.
- **It refuses some harmless changes.** `item.minimum` holds on to an order's `minimum` even if `item`
  is always a product, and a line counts even if it never runs. Change or remove the script first.
- **A script can still fail when it runs.** The before script may set the field only sometimes, or to
  null, or be removed later. An `update` may empty a field that's now required, and a `create` may
  give it a null, which wins over its default. And a script can be attached though it leaves out a
  required field, gives one the wrong kind, or misspells `item.minimum`. So try a save after a change.

## Looking after a server

**To back it up,** stop the server cleanly, with Ctrl-C or SIGTERM, and then copy its data folder.

**Before an upgrade, take a backup,** since an older build may not open the folder afterward.

**After an upgrade, look for warnings.** A script that an earlier release accepted still loads, and runs
as it did. If attaching it now would be refused, for any reason, both `GET` routes give it a `warning`,
which is that refusal's `message`. Other scripts have none. Replace the script or remove it.

**To replace a lost owner,** restart with an `OWNER_NAME` that nobody has had and a new `OWNER_PASSWORD`,
log in as that new owner, and remove the old one. Going back to the old settings doesn't bring them back.
`OWNER_PASSWORD` is used only once, at the first start with that `OWNER_NAME`. Changing it later does
nothing, so change a password with `POST /password`.

**To shut someone out,** remove them, which ends only their own account. Then look in `GET /people` for
those whom they added, and for any whom those added, and remove them too. `added_by` is the name of
whoever added a person, even after that one is removed. It's null for an owner from `OWNER_NAME`, and for
people who were added before it was recorded.

## What's proved, and what's only tested

A "save" here is a single one or a batch. `stet prove` checks the proofs, and `stet test --scripts` runs
the tests.

### Proved

The proofs trust the store's library. They begin once a request has been read and end before its reply is
written. They cover the reads, writes and sums that are carried out for a script, but not that its
statements ask for the right ones.

- **All or nothing.** If any script fails or refuses, or the steps run out, the save is stopped and
  changes nothing. A save that's kept stores just its `changes`, which leave each record as its last
  write did. No save changes a type or a script.
- **No script is skipped.** In a save that's kept, every write had all of its before scripts. Each
  write that changed something then had all of its after scripts, in the order of the writes, and
  before the person's next write began. A write's scripts are just those attached to its type and
  action, once each, by their `order` and then by name. A block that reaches its end has run each of
  its statements.
- **None of a person's writes is skipped.** In a save that's kept, each was made, in order, to the
  record that it names by a number or a `ref`, and `ids` are those records' ids.
- **No check is skipped.** In a save that's kept, each record in `changes` has passed all of its checks,
  in order. They ran after the last write, on the record as it was before the save and as it's now
  stored, and they changed nothing.
- **Every save ends,** and never counts more steps than its budget, which is 100,000 on every route.
- **A trial matches its save.** Given the same data and writes, both have the same outcome, steps and
  changes.
- **A script keeps to its grants.** It changes records only in the types that it may write, and a before
  script or a check writes none. A `get`, `all` or `find` only succeeds with a grant, and a `create`,
  `update` or `delete` only with a `write` grant, even if it changes nothing. The only records that it
  can hold are those of its granted types, and the one that set it off. The scripts that it sets off
  have their own grants, so they may reach other types.
- **Reads miss nothing.** `get`, `all` and `find` see the records as the save has left them so far, and
  a write starts from those too. `all` has every record of the type, and `find` every one that matches,
  in the order of their ids.
- **Every record fits its type.** No route can write one that doesn't, and one that does is never called
  a bad fit. No type can be removed while it has records. A change to a type's fields leaves every
  record fitting it, provided that the store's count of the records with each field is right. Those
  counts are only tested.
- **A script keeps its fields.** Defining a type again never removes a field that an attached script was
  found to use, or changes its kind, and a refused definition changes nothing. Finding every use is only
  tested, and so is refusing to remove a type that a script uses.
- **A default fills in only what a create leaves out.** A new record starts with each value and null
  that was given, and the defaults of the other fields. So it starts the same whether a default is given
  or left out. An update starts with what was given, and the other fields as they were. If there are no
  before scripts, that's just what is written.
- **A warning matches attaching.** A stored script is found to need a `warning` just if the checks for
  attaching would refuse it. What they refuse, the warning's words and that the routes show it are only tested.
- **Arithmetic is exact.** `+ - * / %` give the exact answer if there is one that fits in 64 bits, and
  otherwise fail.

### Checked in other ways

The compiler checks that working out a save can't use the time, a random number or any I/O, and that a
trial's route can't store anything.

The server checks these rules at every change, before it's stored. Each record that's written fits its
type. A type that's changed or removed leaves no record that doesn't fit, going by the store's counts. No
id is given twice, so a create never replaces a record. Only an administrator changes a type or a script.

### Only tested

These are tested and not proved. They're in the order that a request meets them.

- **People.** Each route turns away those who may not use it. People are removed only by those who may
  remove them, an owner stays when owners remove each other at once, and `added_by` is right. An editor
  learns nothing from the part of a script that doesn't run.
- **Requests and replies.** Each request is read, and its reply written, as this page says. A bad batch
  gets its 400. The values in a batch's or a script's write, including nulls and refs, reach it as they
  were given. A `from` goes on from the page that gave it, or else gets 400.
- **Changing a type.** Every use of a field by a script is found, and the store's counts of the records
  with each field are right. A type that a script uses can't be removed. A field can't become required,
  or lose the default that it needs, while a `create` leaves it out.
- **Attaching a script.** A script is parsed as this page says. It's refused if a statement follows a
  `return` or a `break`, if a comment only seems to end, or if it doesn't suit its actions, its grants or
  the types. Both `GET` routes show a stored script's `warning`, in the words of that refusal.
- **Running a script.** Its statements ask for the right reads, writes and sums, and `record`, `old` and
  each call have the right value. `find` returns no record that doesn't match. A write ends up with the
  fields that its before scripts set, and the right line is blamed for a missing required field.
- **Steps.** Each cost is as the table above says. Each route keeps a save of 100,000 steps and not one of
  100,001, as its trial says.
- **Whole saves.** A good save is accepted. Its trace, the order of its `changes`, and the `write` of a
  problem or an entry are right. Saves are compared with a plain model of a shop, and run with generated
  scripts.
- **Batches and defaults.** With no checks, a batch leaves the same records and next ids, and takes the
  same steps, as its writes saved one at a time. A save has the same outcome, steps and trace whether a
  person's create gives a default or leaves it out. Both are compared under generated scripts.
- **Stored data.** Saves stay whole through races, crashes and disk faults. A request gives the same writes,
  steps and trace after a restart. Data from the first release, and from the one before warnings, opens
  and runs its scripts.

test/run.stet sends the largest inputs to the built server. The slowest save that was measured took 1.2 s.
It deleted 470 scattered records of 50 fields, from among 160,000.
