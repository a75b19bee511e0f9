# Notes

## Open questions
- **May a technician see the names of hidden settings?** The brief only protects values. A masked
  view names what sits beside the way to a granted branch, so that the technician can ask for it.
  It shows nothing below those names.
- **Should an edit be undone in part?** Here it's all or nothing: one conflict refuses the undo. The
  receipt has the old values, so the employee can put the rest back by hand.
- **Who is an employee?** Anyone who can reach the service may sign up as one.
- **How long are receipts kept?** For good. Nothing deletes a receipt, a ticket or an account.

## Rules that must always hold
1. A technician never reads a value outside the branches that I granted.
2. A technician never overwrites or removes a value outside them, even by replacing a parent record.
3. Only I can let someone into my settings, or give them more of them.
4. Access stops when the time is up, when the session is ended, or when the ticket is closed or
   reassigned, and it doesn't come back.
5. Everything that a technician read or changed is on my receipt, and stays there.
6. Undoing an edit never erases a later change.
