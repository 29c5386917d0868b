# Reviews

## 2027-01-09, at 59dacdb

**No bug found.**

### What I tried
- **Input:** odd names, clock times, zones, dates, cursors and version numbers, repeated and
  misspelled fields, the longest reasons, and edits that change only blanks or the order of `parts`.
  Also README.md's example, and 19 routes as a stranger and as an account with no seat.
- **Repeats and races:** a key repeated after a kill, and reused for another request. Eight skips at
  once, and confirmations racing an edit and a repeated objection, 20 times each.
- **Time:** 48 random calendars in 12 awkward zones, against a separate model. One differed, only
  because the program's newer zone data keeps Havana on summer time this winter. In simulation, the
  date was set a week on and back, before a restart and an adoption.
- **Size:** 500 proposals and 50 groups, with 99 readers in each group for 200 of them, then skips,
  calendars of one-minute shifts, and 9,900 objections to one. No list took over 1.5 s.
- **Storage:** a second server on the same data is refused. With its data file cut short, the server
  logs that and starts with what comes before the cut. Repeating a referral under up to 100,000 new
  keys let one member fill half of the memory, but no clock stopped and others could still write.

### For the owner to decide
Each of these follows README.md or NOTES.md, but could hurt someone. I saw each one. Worst first:

1. **A group's hours run while the author is its only member.** Ann, alone in a group that's owed 16
   hours, posts. Two days later Bob and Cruz are seated, and Bob confirms. It's adopted 61 minutes
   later, so Cruz had one hour, and the record shows 17. An empty group's clock would have waited.
2. **A skip can leave a ruling with nobody who may make it.** The owner posts, Bob objects and
   refers it, and Sam, the only other steward, skips it. It's then only on the owner's list. Her
   ruling gets 403 `own_case`, and appointing Sam again doesn't put it back on his.
3. **A skip can hide a proposal from a reader whom it needs.** A group needs two readers, and has
   just Bob and Cruz unread. Bob skips it, and it stays off his list for as long as Cruz does
   nothing.
4. **A skip doesn't always clear the list,** though the ticket says that it does. If Cruz skips too,
   it's back on both lists, and an author's skip never hides `answer`. Each still gets 204. This is
   the open question in NOTES.md.
5. **A mistyped minimum can't be taken back.** A steward sets `min_readers` to 11, and at once back
   to 1. Every open proposal of that group still needs 11, even after an edit. It's on the stewards'
   lists as `members`, but short of seating that many, it has to be withdrawn and posted again.
6. **A stuck proposal comes first in the inbox.** One whose hours are over and which nobody has read
   can't be adopted for at least an hour. Its `earliest_adoption` is always the present, so it's
   listed above one that will be adopted in ten minutes.
7. **One member can hold things up for long.** Their 100 objections to a proposal still stand once
   they're unseated, and each needs its own ruling. Or they can cut their group's hours to two
   minutes a week, which put a two-hour review off by 13 months, with no holdup on anybody's list.
8. **A short stall counts as a chance to respond.** With the server frozen for 200 s, three minutes
   were counted. The owner has already accepted this.

## 2027-01-09, at e50a4d0

**Three bugs found.** The first gets a proposal adopted unfairly, and the other two are small.

### Bugs
1. **Hours are counted while a full disk refuses objections, and the proposal is adopted.**
   - **Input:** a group is always at work, and is owed 1 hour and 1 reader. Ann posts, Bob confirms,
     and the disk fills. Each minute for 62 minutes, Cruz sends an objection of 1,680 bytes. Every
     four minutes, Ann objects "no" to another proposal. Then space is freed.
   - **Right answer:** it's still open, and Cruz can now object. Rule 2 counts only a real chance to
     respond, and NOTES.md says that a full disk isn't counted. With Ann silent, that's what happens.
   - **What it did:** all 62 of Cruz's objections got 507, and so did his confirmations. Yet the
     clock counted 61 minutes, and the proposal was adopted one second after space was freed. His
     next try got 409 `decided`. It went the same way when, in place of Ann's objections, a steward
     seated Bob again every four minutes. A reason of 1,000 bytes would have been saved, but the
     507 only says "there's no room to save it".
   - **To see it:** I ran the built server on the real clock, under a ptrace wrapper that gave ENOSPC
     to any write that would take the blocks in data/ past a quota. So the store's reserve worked as
     on a real disk. `set_disk_fault(:full)` doesn't show it, since that refuses short objections too.
2. **At a daily limit, a repeated write is told that it failed, though it was saved.**
   - **Input:** a member's 200th post of the day has an `Idempotency-Key`, and is sent twice.
   - **Right answer:** the same 201 both times. README.md says that a repeat gets the first reply.
   - **What it did:** 201, and then 429 `too_many`. It's the same for the 200th reply, the 200th
     change to a group and the 1,000th long objection. Repeats also use up the allowance: one post,
     sent 205 times under one key, got 429 for the last five.
3. **In its last minute, a proposal can drop down the inbox as `counted`.**
   - **Input:** a proposal has its readers, and its hours end at 16:26:34. A second later a steward
     seats someone in another group, and Bob, who has read it, fetches his inbox.
   - **Right answer:** `about_to_count`, and above those that end later. README.md keeps `counted`
     for one that "lacks other readers", and rule 6 puts first what's about to count.
   - **What it did:** it was `counted`, with no holdups, and came below seven that were minutes from
     adoption. It was adopted 25 s later. The first test in src/races.tests expects this answer.

### What else I tried
- **Adoption on the real clock:** 13 proposals with pauses, edits, a break in a shift, an emptied
  group, a raised minimum and a last-second objection. The ten that were due were adopted within a
  minute of their forecasts. So were 500 with 100 readers in each of 50 groups, despite a kill
  partway through.
- **Upgrades:** data saved by the builds at 87c2792 and 6ddc491 reads the same, keeps its sessions
  and idempotency keys, and takes the newer routes. Going back is refused, and loses nothing.
- **Storage:** SIGTERM during writes, data/ as a link, and data/ replaced in use, which gets 503.
- **Lists:** every page of each, with rulings, withdrawals and restarts between pages, and the longest
  entries. Also groups whose names begin alike, and 100 callers at once on the largest forum.
- **Accounts:** 30 odd names through to a seat, logging out, a dismissed steward, and a new owner.

### For the owner to decide
I saw each of these. Worst first:

1. **A lost or leaked password can't be put right.** No route changes one, or ends another session. A
   member can be unseated, but the owner can't be removed. A new `OWNER_PASSWORD` is ignored, and a
   new `OWNER_NAME` adds a second owner, who gets 403 `outranked` for dismissing the first.
2. **One member can put their group into others' open proposals for good.** They add an interest. A
   steward drops it again, but the group stays in each review, even after an edit. If it has been
   emptied as well, each proposal waits on `members` until someone is seated there and confirms.
3. **A stranger can keep a member from logging in.** While someone at the same address, as behind a
   proxy, guessed at Bob's password, his right one got 429. His existing session still worked.
4. **Names can look alike.** With `Ann` taken, `ann` is refused, but `аnn` with a Cyrillic а can join
   and be seated. Stewards seat people by name alone.
