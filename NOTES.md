# Notes

## Open questions
SPEC.md is silent on these. Each has the answer that the program gives today.

- **Whose are the minutes between a closing and a reopening?** The customer's, since every minute
  needs an owner and no office owes a reply then. A request that stays closed stops gaining minutes.
- **Does a wait survive a closing?** No. A closing ends it, but is counted as "closed unanswered"
  and never as a reply. A reopening, or a customer's message on a closed request, starts a new wait.
- **What does "help most" mean?** The one extra weekly hour, at one office, that would have brought
  replies forward by the most minutes in all, had each office needed the same working time.
- **What are "the customer's own" hours?** A calendar like an office's, which a manager supplies.
  A customer who has none can still write in, and their working minutes are reported as unknown.

## Rules that must always hold
1. Each minute of a request belongs to exactly one office or to the customer.
2. An office is never charged working time while it is closed.
3. A handoff never resets the customer's wait.
4. An automatic acknowledgment doesn't count as a reply.
5. What a help desk has posted is never lost or rewritten, and counts at the time that it happened,
   however late it was posted.
6. Only a manager changes a calendar or reads a report, and a stranger sees nothing.
