# Reviews

## January 2027, at 0deed70
**No bug was found.** Four gaps that README.md or NOTES.md names can hurt an employee, and are
listed below for the owner to decide.

Tried on the built server:
- Odd names and JSON, in URLs, views and secrets, and the longest and deepest paths.
- Strangers, admins and technicians on others' sessions, a change of role, and expiry across a
  restart.
- Repeated requests, 16 moves racing for one place, and 16 undos of one edit.
- Killing the server, a data file that's cut short or damaged, and running short of memory.
- The limits: a full receipt, 100 sessions, and the undo of an edit of about 50,000 paths.
- About 20,000 random runs of writes, moves, the employee's changes and undos. No undo erased a
  later change. There, and in about 20 million orders of undos tried without the server, undoing
  every edit gave the settings from before.

### For the owner to decide, worst first
1. **One undo can leave other edits impossible to undo, and a setting in neither place.** Start as
   in TICKET.md's cases. Tess moves /mail/signature to /archive/2026/signature, moves /mail/imap to
   /archive/2026/imap, and removes /archive/2026/imap. Ann undoes the first edit, and gets 204. Then
   her undos of the third and the second both get 409, and she has no `imap` anywhere.
   - The first 409 says that the undo "would erase later changes", though there are none. Its
     conflict, /archive/2026, names no session, so it looks like Ann's own change.
   - Both undos work once she puts `{}` at /archive/2026, but the reply doesn't say so.
   - NOTES.md allows this: a record that was never kept "doesn't come back". But README.md opens by
     saying that she can undo each edit unless that would erase a later change. About 1 in 40 of the
     random runs with only technicians' edits got stuck.
2. **A secret is a path, so a move or its undo can leave a password readable.** With /mail lent,
   Tess's view of /mail showed the password in each of these:
   - Tess moves /mail/password to /mail/p without reading it. Ann then marks /mail/password, and
     gets 204. The receipt has no read, so README.md's advice to change what was seen doesn't apply.
   - After that move, Ann marks /mail/p instead, which masks it. She then undoes the move.
   - /mail/imap/password is marked, but has nothing yet. Tess moves /mail/imap to /mail/incoming,
     and Ann then saves her password at /mail/incoming/password.
3. **A technician can fill an account so that its employee can't add to it.** Tess is lent /archive,
   and puts a text of 262,000 bytes there. Ann then gets 413 `too_large` for making her password one
   letter longer, and for sending back what `GET /settings` gave her. Undoing the edit cures it.
   README.md says that an account has no total limit, but Ann's own writes have one, of 256 KiB.
4. **Old edits can stop later sessions.** Paths that were moved away or removed go on counting
   toward the 1 MiB of changed paths, so a later move in that branch got 409 `too_many_paths`. With
   about a dozen branches at the limits, even small edits got 413 `over_memory`, as README.md warns.
   Ann's reads, removals and undos still worked.

## January 2027, again, at 7643402
**One bug was found.** The four gaps above are still for the owner to decide, and this adds one.

Tried on the built server, where the last review didn't look:
- Upgrades from four earlier releases, directly and through each in turn, with 240 branches of
  random edits each time. Settings and receipts came through, and undoing every old and new edit
  gave the settings from before.
- A write whose body is still arriving when the ticket is closed or reassigned, its path is marked
  secret, or its technician logs out or loses their role. Each was refused.
- Paging through tickets, a receipt of 1,200 entries, and the queue while it's being emptied.
- An `idempotency-key` reused for another request, by another member, and after a refused undo.
- A `null` setting on a receipt, odd members' names, handing on the head admin, and a second server
  on the same data.
- The largest sessions, many at once: ending them, their expiry, and taking away their technician's
  role, with and without memory to spare.
- Receipts whose conflicts are costly to find. The slowest took 4 s for a page of 50, after 200
  edits that made and removed 31 nested records. It didn't hold up ending the session.

### Bugs
1. **A technician can stop the admins from taking them off the help desk, and go on reading and
   changing employees' settings.**
   - Input: Ann has `{"mail":{"sig":"A"}}`, and has lent /mail to Tess. Tess signs up a second
     account, which anyone may. With it she files 100 tickets, takes each as Tess, and opens a
     session on each with 32 branches. Each branch has 32 names of 32 bytes. In each session she
     sends 20 requests for the same 32 branches, and leaves them unanswered. All of this is within
     NOTES.md's limits, and took 11 s. The head admin then sends `PUT /members/tess/role` with
     `{"role":"employee"}`.
   - Right answer: 204, and all of Tess's sessions end. NOTES.md says that the head admin may give
     any other member any role, and that taking away a technician's role ends their sessions. It's
     the only way to remove a technician who can't be trusted, and rule 7 depends on it.
   - What it did: 413 `too_large`, "a change can write at most 67108864 bytes", on a second try and
     after a restart too. Tess stayed a technician. She viewed and changed Ann's /mail, took Ann's
     next ticket, and was let into its session. An admin who does the same can't be made an employee
     either.
   - It worked once the admin had closed 9 of those tickets, but the reply doesn't point to them,
     and Tess is free to open more. With 9,000 ordinary sessions, it worked at once.
   - It also fails when memory is short, where README.md says that "a session can still be ended in
     any way". With `STET_MEMORY=200M`, Tess had 400 sessions with the second account, and sent such
     requests until one got 507, after about 2,200. Ending a session, and closing or reassigning a
     ticket, still worked. Taking away her role got 507 `memory`, after a restart too, and she went
     on viewing Ann's /mail.

### For the owner to decide
5. **Anyone who can sign up can stop the help desk's work, and nothing clears it.** With
   `STET_MEMORY=200M`, one caller signed up ten accounts and filed about 98,000 tickets in 29 s.
   New tickets then got 507, and so did Tess's edit in Ann's session. Ann's small undo still worked.
   README.md warns that anyone may sign up and that the data only grows. But no route deletes a
   ticket or shuts an account, so the only cure is more memory, which can be filled in the same way.
