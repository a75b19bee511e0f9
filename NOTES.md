# Notes

## Open questions
None.

## Rules that must always hold
1. A technician never reads a value outside the branches that I granted.
2. A technician never overwrites or removes a value outside them, even by replacing a parent record.
3. Only I can let someone into my settings, or give them more of them.
4. Access stops when the time is up, when the session is ended, or when the ticket is closed or
   reassigned, and it doesn't come back.
5. Everything that a technician read or changed is on my receipt, and stays there.
6. Undoing an edit never erases a later change.
7. Someone who's taken off the help desk has no way left into anyone's settings, whatever their role
   was. Taking them off works whatever they've done, and none of their sessions ever comes back.
8. If I undo all of the technicians' edits, in any order that's accepted, and have changed nothing
   myself, my settings are exactly as they were before.
9. While a path is on my list of secrets, no technician reads what's there, or anything inside it,
   whatever I've lent or approved.
10. No technician changes or removes a secret, even by replacing a parent, except by a reset that I
    allowed by its exact path.
11. A reset gets the same reply whatever the secret held.
12. A move never overwrites anything, and one that's refused changes no setting.
13. Undoing a move that nothing has followed gives exactly the settings from before, unless rule 15
    stops it.
14. If I've changed neither my settings nor my secrets, then whichever undos were accepted, I can
    undo the rest newest first, memory allowing, and have exactly the settings from before.
15. Undoing a move never carries a secret to a path that isn't secret.

## Other rules
Members and roles
- Anyone who can reach the service may sign up, as an employee. No name is verified, even an email
  address.
- The head admin is the member named in `ADMIN_NAME`, if that member is an admin. The name gives an
  employee or a technician nothing, until an admin makes them an admin. If it isn't set, there's no
  head admin.
- The head admin may give any other member any role. Other admins give roles only to employees and
  technicians. Any other attempt by an admin gets 403 `outranked`, so nobody lowers the head admin.
- When memory is short, making someone an employee ignores `idempotency-key`. If they're appointed
  again, a repeat of one of their own earlier writes may then get its first response.
- Making an admin an employee ends their live sessions, as it does a technician's. Making them a
  technician doesn't.

Settings
- A list is one value, so a branch can't lead into it. Numbers are kept as they're written, and a
  record's names come back sorted.
- A name can't be "", ".", ".." or "$masked". One that a URL can't carry, such as one with a control
  character, is reached through its parent record.
- A write makes any missing records on the way to its path, even above a granted branch. It gets 409
  if a value is there instead.
- Removing what isn't there succeeds.

Sessions
- A ticket has one live session at a time. A closed ticket can't be reopened, and nobody is assigned
  their own.
- Assigning a ticket to the technician who has it doesn't end the session. Taking away their role
  does.
- A request for more branches can't be changed or withdrawn.
- A branch needn't exist yet. The top can't be granted, so the employee has to name each branch.
- A masked view names what sits beside the way to a granted branch, so that the technician can ask
  for it. It shows nothing below those names.
- When a technician replaces a parent record, hidden parts may be left out or sent back as their
  masks. Anything else outside the grant refuses the whole write, even a correct guess.
- A mask that's sent over something the writer can see is refused.
- Reads and edits in a session ignore `idempotency-key`, so each repeat is a new entry.

Moves
- A move makes any missing records on the way to `to`. The record that held `from` stays, even if
  it's now empty.
- A path that can't be a branch, or two where one is at or inside the other, get 400 `bad_path`, and
  no entry. These refusals are on the receipt, with both paths, and the first that applies is given:
  1. 403 `outside_grant`, unless each path is at or inside a lent branch, and not at or inside a
     secret.
  2. 409 `nothing_to_move`, if nothing is at `from`.
  3. 409 `already_there`, if something is at `to`.
  4. 409 `value_in_the_way`, if a value is on the way to `to`.
  5. 403 `outside_grant`, if anything that would move is a secret, or would become one.
  6. 413 `too_large`, if something would end up at a path that's too long or too deep.
  7. The limits on any edit's size and paths, below. Both places count toward them.
- A move is never a reset. A secret's path that has nothing at it doesn't stop the record above it
  from being moved, and the list goes on naming the old path.
- The undo of a move gets 409 `would_reveal_secret` if anything that it takes back is now a secret,
  and wouldn't be one where it returns. That holds with no session live too, and `changed_since`
  comes first. The receipt doesn't show it as a conflict.

Secrets
- The list has up to 64 paths, which needn't exist, and none is at or inside another. It comes back
  sorted by each path's text. Only its employee's `PUT /secrets` changes it.
- A view shows a secret as one mask, or leaves it out if nothing is there. A view, write or removal
  at or inside one gets 403 `outside_grant`, whether or not it exists.
- A write above a secret may leave it out or send its mask, even if nothing is there. Anything else
  in its place refuses the whole write.
- While something is at a secret's path, the records on the way to it stay when the rest of them is
  removed, and no technician can put a value in their place.
- A list on the way to a secret is hidden as if it were the secret, and no technician can write one
  there. Neither it nor a secret inside it can be reset. If it's also on the way to a lent branch,
  the technician can tell that it's a list, but nothing of what it holds.
- A reset is a PUT of a text at a secret's path, in a session that has exactly that branch. The text
  has up to 4,096 bytes of UTF-8, however it's escaped. A longer one gets 413 `too_large`.
- A reset makes any missing records on its way, as other writes do. One that puts the text that's
  already there isn't a change.
- A branch that's at or inside a secret still shows the names beside the way to that secret.

Receipts and undo
- Receipts are kept for good. Nothing deletes a receipt, a ticket or an account.
- An undo is all or nothing: one conflict refuses it. The receipt has the old values, so the
  employee can put the rest back by hand.
- The employee can read the receipt and undo edits while the session is live, too.
- A read or edit that's refused for its path or its size is on the receipt. A malformed request, a
  body that's too large by itself, and anything after the session's end are not.
- Writing the value that's already there isn't a change, so it doesn't stop an undo. Changing a
  value and changing it back does.
- Once a later edit is undone, it no longer stops an earlier one from being undone. An undo can't
  itself be undone.
- An undo keeps a record that the edit made, if something else has since been put in it. It's
  refused if the record that it would restore into is gone, until there's a record at that path
  again, unless it can bring that record back.
- An undo brings back any record that it needs and that another undo has removed since its edit, and
  that record then counts as kept. It doesn't if a change at that path or above it came after its
  edit and still stands. The conflict then names the missing record.
- Where a value and a record have changed places, an undo gets 409 `changed_since` if it would leave
  a technician's later edit no way to be undone. An edit doesn't count at a path that the employee
  has since changed. These conflicts are named only once the undo has no others:
  - It would put a value where a record is or could come back, and a later edit that stands has
    changed a path below. The conflict is at that path.
  - It would put something back in a record, at any depth, and a later edit that stands removed or
    replaced a value at that record's path. The conflict is at the record, and names the last edit
    there.
- The undo that empties a kept record removes it, and any kept record above it that this empties.
  Kept records aside, an undo touches only its own edit's paths. While a kept record is there, it
  stops an undo that would put a value in the place of a record above it.
- A record that the employee made or emptied stays. A kept record that a technician's edit emptied
  stays until that edit is undone, so an edit that nothing has followed is always undone exactly.
- A record that was kept by a release that didn't yet remember them counts as the employee's own.
- A record that went under a release that wouldn't have brought it back stays gone.
- The earliest releases didn't save the order of changes. So of two of their edits in different
  sessions, each stops the other from bringing a record back, and the employee's changes from then
  stop none.

Limits
- A path has up to 32 names and 1,024 bytes of them, and a list nests up to 32 deep.
- An edit can't grow what its technician can see past 256 KiB, counting each entry's whole path and
  about 50 bytes more. The records on the way to a branch count, and hidden settings don't.
- The employee's limit, which README.md gives, is counted in the same way. A value or record that an
  edit wrote or moved is left out, and so is a kept record. Writing what's already there doesn't
  make it the employee's. An undo may pass either limit.
- An account has no total limit on size. Each grant has its own, so that a refusal says nothing of
  what's hidden.
- Technicians can have changed up to 1 MiB of different paths within a grant, which is about 20,000.
  A path stops counting when its edits are undone, or the employee changes it.
- Secrets count toward neither of those two limits. The masks in one write have 256 KiB of their
  own, by their paths.
- A session lasts up to 24 hours. It has up to 20 requests, and each list of branches has up to 32.
  It can do no more once its receipt has 8 MiB. A reset counts toward that by the text that was
  sent, and not by what it replaced, so that a full receipt says nothing of a secret.
- When memory is short, an edit in a session gets 507, whoever holds the session. It changes nothing
  and isn't on the receipt, even if it's outside the grant. README.md says what stops when.
- An employee has up to 10,000 tickets, and a ticket up to 100 sessions.
