# Reviews

## 2027-01-09, at 59dacdb

**No bug found.**

### What I tried
- **Input:** odd names, clock times, zones, dates, cursors and version numbers, repeated and
  misspelled fields, the longest reasons, and edits that change only blanks or the order of `parts`.
  Also README.md's example, and 19 routes as a stranger and as an account with no seat.
- **Repeats and races:** a key repeated after a kill, and reused for another request. Eight skips at
  once, and confirmations racing an edit and a repeated objection, 20 times each.
- **Time:** 48 random calendars in 12 awkward zones, against a separate model. One differed, only
  because the program's newer zone data keeps Havana on summer time this winter. In simulation, the
  date was set a week on and back, before a restart and an adoption.
- **Size:** 500 proposals and 50 groups, with 99 readers in each group for 200 of them, then skips,
  calendars of one-minute shifts, and 9,900 objections to one. No list took over 1.5 s.
- **Storage:** a second server on the same data is refused. With its data file cut short, the server
  logs that and starts with what comes before the cut. Repeating a referral under up to 100,000 new
  keys let one member fill half of the memory, but no clock stopped and others could still write.

### For the owner to decide
Each of these follows README.md or NOTES.md, but could hurt someone. I saw each one. Worst first:

1. **A group's hours run while the author is its only member.** Ann, alone in a group that's owed 16
   hours, posts. Two days later Bob and Cruz are seated, and Bob confirms. It's adopted 61 minutes
   later, so Cruz had one hour, and the record shows 17. An empty group's clock would have waited.
2. **A skip can leave a ruling with nobody who may make it.** The owner posts, Bob objects and
   refers it, and Sam, the only other steward, skips it. It's then only on the owner's list. Her
   ruling gets 403 `own_case`, and appointing Sam again doesn't put it back on his.
3. **A skip can hide a proposal from a reader whom it needs.** A group needs two readers, and has
   just Bob and Cruz unread. Bob skips it, and it stays off his list for as long as Cruz does
   nothing.
4. **A skip doesn't always clear the list,** though the ticket says that it does. If Cruz skips too,
   it's back on both lists, and an author's skip never hides `answer`. Each still gets 204. This is
   the open question in NOTES.md.
5. **A mistyped minimum can't be taken back.** A steward sets `min_readers` to 11, and at once back
   to 1. Every open proposal of that group still needs 11, even after an edit. It's on the stewards'
   lists as `members`, but short of seating that many, it has to be withdrawn and posted again.
6. **A stuck proposal comes first in the inbox.** One whose hours are over and which nobody has read
   can't be adopted for at least an hour. Its `earliest_adoption` is always the present, so it's
   listed above one that will be adopted in ten minutes.
7. **One member can hold things up for long.** Their 100 objections to a proposal still stand once
   they're unseated, and each needs its own ruling. Or they can cut their group's hours to two
   minutes a week, which put a two-hour review off by 13 months, with no holdup on anybody's list.
8. **A short stall counts as a chance to respond.** With the server frozen for 200 s, three minutes
   were counted. The owner has already accepted this.
