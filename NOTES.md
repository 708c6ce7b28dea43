# Notes

## Open questions
None.

## Rules that must always hold
A batch is one save, so each rule about a save or a trial is about a whole batch too.

1. **All or nothing.** If any script fails or refuses, or the steps run out, no record changes.
   Otherwise every write of the save is kept, even if the server then crashes.
2. **Every save ends.** All the scripts of a save share one budget of steps, and never go over it.
3. **A script can't read or write a type that it wasn't granted.**
4. **The same data and request give the same writes and the same step count,** even after a restart.
   No script is skipped, and they run in a fixed order.
5. **A trial keeps nothing,** and shows just what the same save would do, whichever record it names.
6. **Every stored record fits its type,** whether a person or a script wrote it.
7. **Only an administrator changes a type or a script.**
8. **No script is accepted with a statement after a `return` or a `break`** in the same block.
9. **No change to a type removes a field that an attached script uses, or changes its kind.**
10. **With no checks attached, a batch that's kept does what its writes would do one at a time.** It
    leaves the same records and next ids, and takes the same steps in all.
11. **No save is kept unless each changed record has passed all of its checks,** on the records just as
    they're then stored.
12. **A create that leaves out a field with a default does just what it would do with that value given,**
    in the same steps, except that a script that spells out a default pays for that expression.
13. **A default never replaces a value or a null that someone gave.**
14. **No removal leaves the service without an owner,** even if two owners remove each other at once.
15. **No script is accepted with a comment that seems to end before it does.**
16. **No script is accepted that adjusts on deletes,** or that reads from `record` or `old` when all of
    its actions leave that null.
17. **A stored script has a `warning` just when attaching it again would be refused,** and runs as it did
    before.
18. **A `from` that gets 200 goes on from the page that gave it,** and never starts again.

## Other rules
- Attaching a script to a type doesn't grant it that type. The script is handed the one record that
  set it off, and needs a grant for any other.
- When one script sets off another, each has its own grants. So a script that may write products can
  cause an audit row, if a script that's attached to products writes one.
- There is one team. Everyone who is signed in may read, save and try records of every type. Only
  administrators define types, see or change scripts, and add people.
- An administrator chooses a new person's first password, and can log in as them until they change it.
- Removing an administrator or an owner ends only their own account. To shut them out for good, also
  remove the people that they added, and any that those added.
- `added_by` is only a name, which may since have been given to someone else. Only `GET /people` has it.
- One person's use isn't limited. An editor can fill the server's memory with records, and saves take
  turns, so a dozen of the largest at once hold up the others for seconds.
- A change to a type never rewrites its records. If both a record and a script stand in its way, the
  refusal is about the records. Of several scripts or lines, it names one.
- That refusal gives the line of the field's name, or of the `create` that leaves it out, even if the
  statement began on an earlier one.
- Taking the default from a field that stays required is refused in the words for making it required.
- A type that's removed and defined again goes on from its last id.
- A record's reply leaves out its null fields. A create's defaults follow the fields that it gave, in the
  type's order.
- A `next` is an id and a checksum of it and its type's name. It's no secret, and isn't tied to one server's
  data. One in an earlier release's form gets 400. A type that doesn't exist gets 404, whatever the `from`.
- Numbers are whole, so money is kept in cents. One of over 15 digits may be rounded by a JavaScript client.
- A field that holds another record's id is just a number. Deleting that record doesn't touch it,
  unless a script does.
- A script is refused when it's attached if it names a type that it isn't granted, or a field that
  doesn't exist. A field that it reads through a variable or a call is only checked when it runs.
- A `warning` is only for reading. A `PUT` that sends it back gets 400, as for any unknown member.
- Of a script's several faults, its 400 names one. A bad comment comes first, even if the rest doesn't parse.
- The 400 for a read from `record` or `old` gives the line of the field's name. `(old).total` counts too.
- Attaching a script doesn't run it on the records that are already there.
- A batch's 400 for a bad `as` or `ref` has the `write` of the first one at fault. Its 400 for a
  malformed write, including an `as` on an update or a delete, is that of any bad body, with no `write`.
- A type, a field or a record that doesn't exist is only found when its write's turn comes, so a
  batch's trial answers 200 with that problem.
- A `ref` still stands for its id after the record is deleted. As a field's value, it may be of any type.
- If several required fields are missing, the answer is about the first in the type's order.
- Anything can be compared with null by `==` and `!=`. `find` can't look for null.
- Texts are put in order by their bytes, and `len` counts their code points.
- A trial's trace shows an editor the values that scripts work with, so keep secrets out of scripts.
- A trial's ids aren't reserved, so another save may take them first.
- A retry by the same person with the same `Idempotency-Key` doesn't save twice, for a day. After that
  it's a new save. If the first reply was too large to keep, a retry gets 409 `already_done` instead.
