# Notes

## Open questions
SPEC.md is a brief, so these were decided here. Each takes the reading that is safer for the tenant.

1. **Does a bounced payment bring back the notices that it paid off?** Here it doesn't. The debt
   returns with its first due date, but access narrows again only after new notices and new waiting
   days. So a bad check buys a tenant one more round. The same goes for a dispute that is rejected.
2. **What does a dispute hold up?** Only the disputed amount, which isn't overdue until it's ruled on.
3. **Does credit on one unit pay for another?** No. Each rental has its own account.
4. **What are the steps, and how long is the wait?** Here they are curfew, lockout and overlock. The
   owner sets the days. The defaults aren't taken from any law.
5. **Who works out the rent?** Staff or a billing system post each charge. The service adds no rent
   or fee by itself, sends no notice and moves no money.

## Rules that must always hold
1. My access narrows only after I was given the notice for that step and its waiting days are over.
2. I can always reach a paid-up unit during opening hours, even if another of mine is overdue.
3. When I pay in full, my codes work again at once, and no overlock is fitted that wasn't on already.
4. A code never opens more than the way to its tenant's units, and a helper's never more than I lent.
5. The walking list has exactly the units whose lock differs from what it should be.
6. No payment, bounce or charge is counted twice, and none is lost.
7. No other tenant sees my account or my codes, and only staff record money, notices and locks.
