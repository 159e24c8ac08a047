# Notes

## Open questions about the spec
- **Can a theorem mention a property's absence?** The spec says that "certain properties imply another", so premises and conclusions are all positive. "Finite implies not infinite" can't be recorded. Absences are still deduced, by contradiction.
- **What if a new fact or theorem contradicts the cabinet?** The spec is silent. Anything follows from a contradiction, so the entry is refused, with the deduction that refutes it. To record it, first withdraw something that the deduction cites.
- **Who may read?** Everyone who has an account, and nobody else. One server holds one cabinet.

## Rules that must always hold
1. What isn't known is never treated as false.
2. Whatever I'm told follows from the recorded facts and theorems, and whatever follows from them, I'm told.
3. Every step of an explanation cites a recorded fact, a stated assumption, or a theorem applied to earlier steps.
4. Withdrawing a theorem removes exactly the conclusions that have no other support.
5. The cabinet never contradicts itself, even when several of us write at once.
6. A student can only suggest. Nothing changes until a collaborator or the owner accepts it.
