# Notes

## Rules that must always hold
A batch is one save, so each rule about a save or a trial is about a whole batch too.

1. **All or nothing.** If any script fails or refuses, or the steps run out, no record changes.
   Otherwise every write of the save is kept, even if the server then crashes.
2. **Every save ends.** All the scripts of a save share one budget of steps, and never go over it.
3. **A script can't read or write a type that it wasn't granted.**
4. **The same data and request give the same writes and the same step count,** even after a restart.
   No script is skipped, and they run in a fixed order.
5. **A trial keeps nothing,** and shows just what the same save would do, whichever record it names.
6. **With no checks attached, a batch that's kept does what its writes would do one at a time.** It
   leaves the same records and next ids, and takes the same steps in all.
7. **No save is kept unless each changed record has passed all of its checks,** on the records just as
   they're then stored.
8. **Every stored record fits its type,** whether a person or a script wrote it.
9. **A default fills in only what a create leaves out,** and never replaces a value or a null that
   someone gave. That create does just what it would do with the value given, in the same steps, except
   that a script that spells out a default pays for that expression.
10. **Only an administrator changes a type or a script.**
11. **No change to a type removes a field that an attached script uses, or changes its kind.**
12. **No script is accepted with code that can't do what it seems to.** That means a statement after a
    `return` or a `break` in the same block, a comment that seems to end before it does, an adjustment
    on deletes, or a read from `record` or `old` when all of the script's actions leave that null.
13. **A stored script has a `warning` just when attaching it again would be refused,** and runs as it did
    before.
14. **No removal leaves the service without an owner,** even if two owners remove each other at once.
15. **A `from` that gets 200 goes on from the page that gave it,** and never starts again.

## Other rules
These are the rules that neither SPEC.md nor README.md gives.

**People**
- An administrator chooses a new person's first password, and can log in as them until they change it.
- `added_by` is only a name, which may since have been given to someone else. Only `GET /people` has it.
- One person's use isn't limited. An editor can fill the server's memory with records, and saves take
  turns, so a dozen of the largest at once hold up the others for seconds.

**Types**
- A change to a type never rewrites its records. If both a record and a script stand in its way, the
  refusal is about the records. Of several scripts or lines, it names one. Its line is that of the
  field's name, or of the `create` that leaves it out, even if the statement began on an earlier one.
- A type that's removed and defined again goes on from its last id.

**Records**
- A record's reply leaves out its null fields. A create's defaults follow the fields that it gave, in the
  type's order.
- Numbers are whole, so money is kept in cents. One of over 15 digits may be rounded by a JavaScript client.
- A field that holds another record's id is just a number. Deleting that record doesn't touch it,
  unless a script does.
- A `next` is an id and a checksum of it and its type's name. It's no secret, and isn't tied to one server's
  data. One in an earlier release's form gets 400. A type that doesn't exist gets 404, whatever the `from`.

**Scripts**
- Attaching a script to a type doesn't grant it that type, or run it on the records that are already there.
- A script is refused when it's attached if it names a type that it isn't granted, or a field that
  doesn't exist. A field that it reads through a variable or a call is only checked when it runs.
- Of a script's several faults, its 400 names one. A bad comment comes first, even if the rest doesn't
  parse. Then come a syntax error, a type that doesn't exist, a `write` grant that it can't have, a line
  that doesn't suit its actions, grants or types, and last a statement that would never run.
- The 400 for a read from `record` or `old` gives the line of the field's name. `(old).total` counts too.
- A `warning` is only for reading, so a `PUT` that sends it back gets 400.
- Anything can be compared with null by `==` and `!=`. `find` can't look for null.
- Texts are put in order by their bytes, and `len` counts their code points.

**Saves, batches and trials**
- If several required fields are missing, the answer is about the first in the type's order.
- A batch's 400 for a bad `as` or `ref` has the `write` of the first one at fault. Its 400 for a
  malformed write, including an `as` on an update or a delete, is that of any bad body, with no `write`.
- A type, a field or a record that doesn't exist is only found when its write's turn comes, so a
  batch's trial answers 200 with that problem.
- A `ref` still stands for its id after the record is deleted. As a field's value, it may be of any type.
- A trial's ids aren't reserved, so another save may take them first.
- An `Idempotency-Key` only stops a repeat by the same person. If the first reply was too large to keep,
  a retry gets 409 `already_done`.
- `/healthz` answers 200 even while saves fail, as they do when the disk is full.
