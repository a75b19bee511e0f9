# Reviews

## January 2027, at 0deed70
**No bug was found.** Four gaps that README.md or NOTES.md names can hurt an employee, and are
listed below for the owner to decide.

Tried on the built server:
- Odd names and JSON, in URLs, views and secrets, and the longest and deepest paths.
- Strangers, admins and technicians on others' sessions, a change of role, and expiry across a
  restart.
- Repeated requests, 16 moves racing for one place, and 16 undos of one edit.
- Killing the server, a data file that's cut short or damaged, and running short of memory.
- The limits: a full receipt, 100 sessions, and the undo of an edit of about 50,000 paths.
- About 20,000 random runs of writes, moves, the employee's changes and undos. No undo erased a
  later change. There, and in about 20 million orders of undos tried without the server, undoing
  every edit gave the settings from before.

### For the owner to decide, worst first
1. **One undo can leave other edits impossible to undo, and a setting in neither place.** Start as
   in TICKET.md's cases. Tess moves /mail/signature to /archive/2026/signature, moves /mail/imap to
   /archive/2026/imap, and removes /archive/2026/imap. Ann undoes the first edit, and gets 204. Then
   her undos of the third and the second both get 409, and she has no `imap` anywhere.
   - The first 409 says that the undo "would erase later changes", though there are none. Its
     conflict, /archive/2026, names no session, so it looks like Ann's own change.
   - Both undos work once she puts `{}` at /archive/2026, but the reply doesn't say so.
   - NOTES.md allows this: a record that was never kept "doesn't come back". But README.md opens by
     saying that she can undo each edit unless that would erase a later change. About 1 in 40 of the
     random runs with only technicians' edits got stuck.
2. **A secret is a path, so a move or its undo can leave a password readable.** With /mail lent,
   Tess's view of /mail showed the password in each of these:
   - Tess moves /mail/password to /mail/p without reading it. Ann then marks /mail/password, and
     gets 204. The receipt has no read, so README.md's advice to change what was seen doesn't apply.
   - After that move, Ann marks /mail/p instead, which masks it. She then undoes the move.
   - /mail/imap/password is marked, but has nothing yet. Tess moves /mail/imap to /mail/incoming,
     and Ann then saves her password at /mail/incoming/password.
3. **A technician can fill an account so that its employee can't add to it.** Tess is lent /archive,
   and puts a text of 262,000 bytes there. Ann then gets 413 `too_large` for making her password one
   letter longer, and for sending back what `GET /settings` gave her. Undoing the edit cures it.
   README.md says that an account has no total limit, but Ann's own writes have one, of 256 KiB.
4. **Old edits can stop later sessions.** Paths that were moved away or removed go on counting
   toward the 1 MiB of changed paths, so a later move in that branch got 409 `too_many_paths`. With
   about a dozen branches at the limits, even small edits got 413 `over_memory`, as README.md warns.
   Ann's reads, removals and undos still worked.
