# Notes

## Rules that must always hold
"I" is the employee whose settings they are.

1. A technician never reads a value outside the branches that I granted. Nor do they read what's at
   or inside a path while it's on my list of secrets, whatever I've lent or approved.
2. A technician never overwrites or removes a value outside those branches, or changes or removes a
   secret, even by replacing a parent record. The one exception is a reset of a secret, which I
   allow by lending its exact path.
3. A reset gets the same reply whatever the secret held.
4. Only I can let someone into my settings, or give them more of them.
5. Access stops when the time is up, when the session is ended, or when the ticket is closed or
   reassigned, and it doesn't come back.
6. Someone who's taken off the help desk has no way left into anyone's settings, whatever their role
   was. Taking them off works whatever they've done, and none of their sessions ever comes back.
7. Everything that a technician read or changed is on my receipt, and stays there.
8. A move never overwrites anything, and one that's refused changes no setting.
9. Undoing an edit never erases a later change.
10. Undoing a move never carries a secret to a path that isn't secret.
11. Undoing an edit that nothing has followed gives exactly the settings from before, unless rule 10
    stops it. So does undoing all of the technicians' edits, in any order that's accepted, if I've
    changed no setting myself. If I haven't changed my secrets either, then whichever undos were
    accepted, I can undo the rest newest first, memory allowing.

## Other rules
Roles
- If `ADMIN_NAME` isn't set, there's no head admin. An employee or a technician who's named there
  becomes the head admin once an admin makes them an admin.
- The head admin may give any other member any role. Other admins give roles only to employees and
  technicians. Any other attempt by an admin gets 403 `outranked`.
- Making an admin a technician doesn't end their sessions.
- When memory is short, making someone an employee ignores `idempotency-key`. If they're appointed
  again, a repeat of one of their own earlier writes may then get its first response.

Settings
- A list is one value, so a branch can't lead into it. Numbers are kept as they're written, and a
  record's names come back sorted.
- A name can't be "", ".", ".." or "$masked". One that a URL can't carry, such as one with a control
  character, is reached through its parent record.
- A write, a reset or a move makes any missing records on its way, even above a granted branch. It
  gets 409 if a value is there instead.
- Removing what isn't there succeeds.

Sessions
- A ticket has one live session at a time. Nobody is assigned their own ticket.
- Assigning a ticket to the technician who has it doesn't end the session.
- A request for more branches can't be withdrawn.
- A branch needn't exist yet. The top can't be granted, so the employee has to name each branch.
- When a technician replaces a parent record, hidden parts may be left out or sent back as their
  masks. Anything else outside the grant refuses the whole write, even a correct guess.
- A mask that's sent over something the writer can see is refused.
- Reads and edits in a session ignore `idempotency-key`, so each repeat is a new entry.

Moves
- The record that held `from` stays, even if it's now empty.
- A path that can't be a branch, or two where one is at or inside the other, get 400 `bad_path`, and
  no entry. These refusals are on the receipt, with both paths, and the first that applies is given:
  1. 403 `outside_grant`, unless each path is at or inside a lent branch, and not at or inside a
     secret.
  2. 409 `nothing_to_move`, if nothing is at `from`.
  3. 409 `already_there`, if something is at `to`.
  4. 409 `value_in_the_way`, if a value is on the way to `to`.
  5. 403 `outside_grant`, if anything that would move is a secret, or would become one.
  6. 413 `too_large`, if something would end up at a path that's too long or too deep.
  7. The limits on any edit's size and paths, below. Both places count toward them.
- A move is never a reset. A secret's path that has nothing at it doesn't stop the record above it
  from being moved, and the list goes on naming the old path.

Secrets
- The paths on the list needn't exist, and none is at or inside another. The list comes back sorted
  by each path's text.
- A view shows a secret as one mask, or leaves it out if nothing is there. A view, write or removal
  at or inside one gets 403 `outside_grant`, whether or not it exists.
- A write above a secret may leave it out or send its mask, even if nothing is there. Anything else
  in its place refuses the whole write.
- While something is at a secret's path, the records on the way to it stay when the rest of them is
  removed, and no technician can put a value in their place.
- A list on the way to a secret is hidden as if it were the secret, and no technician can write one
  there. Neither it nor a secret inside it can be reset.
- A reset's text is measured in bytes of UTF-8, however it's escaped. One that's too long gets 413
  `too_large`.
- A branch that's at or inside a secret still shows the names beside the way to that secret.

Receipts and undo
- An undo is all or nothing: one conflict refuses it. The receipt has the old values, so the
  employee can put the rest back by hand.
- The employee can read the receipt and undo edits while the session is live, too.
- A read or edit that's refused for its path or its size is on the receipt. A malformed request, a
  body that's too large by itself, and anything after the session's end are not.
- Writing the value that's already there isn't a change, even in a reset. So it doesn't stop an
  undo, or make the value the employee's own. Changing a value and changing it back is a change.
- Once a later edit is undone, it no longer stops an earlier one from being undone. An undo can't
  itself be undone.
- Where a value and a record have changed places, an undo gets 409 `changed_since` if it would leave
  a technician's later edit no way to be undone. An edit doesn't count at a path that the employee
  has since changed. These conflicts have the same message as any other, and are named only once the
  undo has no others:
  - It would put a value where a record is or could come back, and a later edit that stands has
    changed a path below. The conflict is at that path.
  - It would put something back in a record, at any depth, and a later edit that stands removed or
    replaced a value at that record's path. The conflict is at the record, and names the last edit
    there.

Kept records, which README.md defines
- A kept record goes with the undo that empties it, and so does any kept record above it that this
  empties. Until then, it stops an undo that would put a value in the place of a record above it. If
  a technician's edit empties it, it stays until that edit is undone.
- No undo removes a record that the employee made or emptied, or one that was kept by a release that
  didn't yet remember them.
- An undo that has something to put in a missing record brings that record back, as a kept one, if
  another undo has removed it since the edit, and no later change at its path or above still stands.
  Otherwise the missing record is a conflict, until there's a record at that path again.
- A record that went under a release that wouldn't have brought it back stays gone. The earliest
  releases didn't save the order of changes, so of two of their edits in different sessions, each
  stops the other from bringing a record back, and the employee's changes from then stop none.

Limits
- A path has up to 32 names and 1,024 bytes of them, and a list nests up to 32 deep.
- A grant's 256 KiB is counted as README.md counts the employee's. The records on the way to a
  branch count, and hidden settings don't, so that a refusal says nothing of what's hidden. An undo
  may pass either limit.
- Technicians can have changed up to 1 MiB of different paths within a grant, which is about 20,000.
  A path stops counting when its edits are undone, or the employee changes it.
- Secrets count toward neither of a grant's two limits. The masks in one write have 256 KiB of their
  own, by their paths.
- A session lasts up to 24 hours. It has up to 20 requests, and each list of branches has up to 32.
  It can do no more once its receipt has 8 MiB. A reset counts toward that by the text that was
  sent, and not by what it replaced, so that a full receipt says nothing of a secret.
- An edit that gets 507 because memory is short changes nothing and isn't on the receipt, even if
  it's outside the grant.
- An employee has up to 10,000 tickets, and a ticket up to 100 sessions.
