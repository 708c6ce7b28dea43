# Reviews

## 2027-01-07, after defaults were added
**No bug found.** I read all of the code, and tried these on the built server:
- README.md's commands, odd numbers, texts and JSON, and about 50 scripts at the edges of the language.
- 12,000 random batches, changes to types and defaults, and `find`s, against a separate model, with
  restarts. Records, steps, refusals and pages matched it, and each batch matched its trial.
- A stranger, an editor, a removed person, and retries before and after a restart.
- 16 callers ordering from one stock, with each key sent twice, while the server was killed 8 times.
  Each batch was saved whole and once, and the stock added up.
- The most types and scripts, a trace of 37 MB, 24 of the largest batches at once, and whole budgets
  among 160,000 records of 50 fields. The slowest of those took 1.2 s, and a restart 15 s.
- Full memory, a second server on the same folder, and a damaged or shortened journal.

### For the owner to decide
README.md or NOTES.md names each of these gaps. I tried them, and they could hurt someone.
1. **A default doesn't let a type with records gain a required field,** though the ticket says "without
   a 409". With one order stored, adding a required `region` with the default "north" gets 409. The way
   round is to update every old order, which runs its scripts. This is NOTES.md's open question.
2. **An allowed change can stop every save of a type.** A product's script has `create(audit)`, and a
   before script fills in the audit's required `who`. Removing the before script gets 204, and each new
   product then gets 422. Attaching `create(order, status: null)` does the same, despite the default.
3. **A check doesn't keep its rule true.** With README.md's `has_lines`, deleting an order's last line
   gets 200. A batch that creates a paid order and then changes its discount also gets 200, despite a
   check on updates that refuses to change a paid order, since the two writes count as one create.
4. **A `ref` may be of the wrong type.** A line whose `order` is the `ref` of a new product is saved
   with the product's id, and so belongs to whichever order has that id.
5. **One editor can fill the memory, and defaults make that cheap.** With 50 defaults of 4,000 bytes,
   a batch of 1.3 KB stores 6 MB. Under a limit of 400 MB, the 41st got 507. Deleting still worked.
6. **A removed administrator can keep a way in,** through another administrator whom they added.
   `GET /people` doesn't say who added whom. And nobody can remove a second owner (403).

### Also noticed
- A script's `create` takes a step more if it spells a default out (45, against 44). README.md and the
  ticket's fourth case agree with that, but rule 12 in NOTES.md says "in the same steps".
- A lone carriage return doesn't end a comment. The source `"# no sales\rrefuse \"closed\""` is
  accepted, and refuses nothing. CR LF works.
- A page of records stops at about 1 MB, so it can be shorter than `limit` and still have a `next`.
- If the server was killed and its journal is then cut short, the store may take that for a torn write.
  It logged a line, started with 17 of 50 records, and gave id 18 again. After a clean stop it refuses
  to start, so stop it cleanly before copying its folder.

## 2027-01-07, a second look at the same code
**No bug found.** I read all of the code, and tried on the built server what the review above didn't:
- 46,000 drawn scripts in 79,000 batches, against a separate interpreter, with 500 restarts. They had
  loops, reads, writes that set off more scripts, and checks. Each outcome, line, change and step count
  matched it, as did each trace's entries, and each batch matched its trial.
- Data from the first release, and from the one before defaults, after a stop and after a kill. Records,
  scripts, sessions, retries and next ids all carried over. Those builds refuse to open today's data.
- Odd names and passwords, a key reused for another request, repeated JSON members, and another type's cursor.
- The deepest nesting in two scripts at once, 499 scripts of 16,000 bytes, and cheap steps on the
  largest types. A trial of 72 MB, and 48 of those at once in 256 MB, during which saves went on.
- A million records. A change to their type took 2 ms, a whole budget 0.1 s and a restart 2 s.
- Files that can't grow, SIGTERM while busy, callers who hang up and retry, and paging while deleting.
  A data folder that's reached through a link, and one that's removed or replaced while in use.

### For the owner to decide
These are besides the six above. README.md or NOTES.md names each gap or its rule.
1. **One after script can undo another's update.** Attach two after order creates, each with
   `update(order, record.id, total: record.total + 5)`. An order for 100 gets 201 with a total of 105, and
   not 110, since `record` doesn't follow later writes. A script has to use `get` for that.
2. **A dropped refusal that was stored earlier is still dropped.** The first release accepted
   `if record.quantity < 1 { return refuse "too few" }`. Today's build opens that data with no warning, and
   saves an order for -5. To find such scripts, attach each one again, and look for a 400.
3. **A script is accepted for an action where it can only fail.** `record.total = 1`, before creates,
   updates and deletes, gets 201, and then every delete of an order gets 422. `log old.total` on creates
   does the same to creates.
4. **A record can outgrow its script.** With README.md's script that removes an order's lines, and lines
   of three fields, deleting the order fits the budget with 3,000 of them. With 3,500 it gets 422
   `out_of_steps`, until someone deletes some of the lines first.
5. **An editor can read a script's secret.** With `let secret = "SAVE50"` and then a test of a field against
   it, the trace of an editor's trial shows "SAVE50". Only NOTES.md warns of that, and not README.md.

### Also noticed
- A `from` that isn't a cursor gets 200 and the first page, and not 400. So `?from=101`, or a `next` that
  has lost a character, starts again at record 1, and a client could handle those records twice.
- Changing `OWNER_PASSWORD` and restarting does nothing. The old password and its sessions still work, and
  the new one doesn't. README.md doesn't say that it's only used once, and no route resets a forgotten one.
- `/healthz` answers 200 while every save gets 507 for a full disk, or 503 for a data folder that's gone.
