# Reviews

## 2027-01-07, after defaults were added
**No bug found.** I read all of the code, and tried these on the built server:
- README.md's commands, odd numbers, texts and JSON, and about 50 scripts at the edges of the language.
- 12,000 random batches, changes to types and defaults, and `find`s, against a separate model, with
  restarts. Records, steps, refusals and pages matched it, and each batch matched its trial.
- A stranger, an editor, a removed person, and retries before and after a restart.
- 16 callers ordering from one stock, with each key sent twice, while the server was killed 8 times.
  Each batch was saved whole and once, and the stock added up.
- The most types and scripts, a trace of 37 MB, 24 of the largest batches at once, and whole budgets
  among 160,000 records of 50 fields. The slowest of those took 1.2 s, and a restart 15 s.
- Full memory, a second server on the same folder, and a damaged or shortened journal.

### For the owner to decide
README.md or NOTES.md names each of these gaps. I tried them, and they could hurt someone.
1. **A default doesn't let a type with records gain a required field,** though the ticket says "without
   a 409". With one order stored, adding a required `region` with the default "north" gets 409. The way
   round is to update every old order, which runs its scripts. This is NOTES.md's open question.
2. **An allowed change can stop every save of a type.** A product's script has `create(audit)`, and a
   before script fills in the audit's required `who`. Removing the before script gets 204, and each new
   product then gets 422. Attaching `create(order, status: null)` does the same, despite the default.
3. **A check doesn't keep its rule true.** With README.md's `has_lines`, deleting an order's last line
   gets 200. A batch that creates a paid order and then changes its discount also gets 200, despite a
   check on updates that refuses to change a paid order, since the two writes count as one create.
4. **A `ref` may be of the wrong type.** A line whose `order` is the `ref` of a new product is saved
   with the product's id, and so belongs to whichever order has that id.
5. **One editor can fill the memory, and defaults make that cheap.** With 50 defaults of 4,000 bytes,
   a batch of 1.3 KB stores 6 MB. Under a limit of 400 MB, the 41st got 507. Deleting still worked.
6. **A removed administrator can keep a way in,** through another administrator whom they added.
   `GET /people` doesn't say who added whom. And nobody can remove a second owner (403).

### Also noticed
- A script's `create` takes a step more if it spells a default out (45, against 44). README.md and the
  ticket's fourth case agree with that, but rule 12 in NOTES.md says "in the same steps".
- A lone carriage return doesn't end a comment. The source `"# no sales\rrefuse \"closed\""` is
  accepted, and refuses nothing. CR LF works.
- A page of records stops at about 1 MB, so it can be shorter than `limit` and still have a `next`.
- If the server was killed and its journal is then cut short, the store may take that for a torn write.
  It logged a line, started with 17 of 50 records, and gave id 18 again. After a clean stop it refuses
  to start, so stop it cleanly before copying its folder.
