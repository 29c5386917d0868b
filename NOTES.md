# Notes

## Open questions
There are none.

## Rules that must always hold
1. **Adoption.** Nothing is adopted until every affected group has had its full working hours, its
   minimum number of readers and its last hour.
2. **Clocks.** Only a real chance to respond is counted: never our nights or holidays, nor time when
   the proposal was paused, the forum was down, the disk was full beyond a short spell, or our group
   had no members besides the proposal's author.
3. **Readers.** Nobody counts as a group's reader unless they were in it, and confirmed it
   themselves.
4. **Edits.** A substantive edit restarts the clock, and the count of readers, for the groups that
   it affects.
5. **Decisions.** Only its author withdraws a proposal, and only an upheld objection rejects it.
   Once it's decided, its text and the record of who had seen it never change.
6. **Objections.** Nothing is adopted over my objection, and only I or a recorded ruling can clear
   it.
7. **Replies and referrals.** Neither clears an objection or changes a clock, and each stays on
   record as it was made, with who made it.
8. **Groups.** Only a steward can add to our working hours, take away a coming holiday, or drop our
   interests. Every change to our calendar, interests or terms stays on record, with who made it.
9. **Skips.** Nobody else can skip a proposal for me. A skip never counts as reading, and changes no
   clock, objection or inbox.
10. **The inbox.** Mine has every open proposal by someone else that affects one of my groups, and
    puts first those where my silence is about to count. One that needs only time is never
    `counted`.
11. **Holdups.** Whatever keeps an open proposal from adoption, besides time, is on the to-do list
    of a member who can act on it.
12. **Repeats.** Repeating a saved write never costs me anything, or tells me that I'm over a limit.

## Other rules

### Clocks
- **The last hour** is 60 counted minutes from the confirmation that gives a group its minimum
  number of readers, and runs alongside its ordinary hours. Further readers add nothing, and nor
  does confirming again, or a higher `min_readers` that the group already meets. If a restarted
  clock or a higher minimum leaves the group short, that hour is dropped, and the confirmation that
  makes the number up begins a new one. An hour that hasn't begun isn't "still owed", so it makes no
  `calendar` holdup. A group that had its readers in data saved before there were last hours is owed
  none.
- **A group with no members besides a proposal's author** gains no time for that proposal, last hour
  included, and the times that are shown suppose that someone is seated now. With one member, its
  clocks for others' proposals run, and so does `working_minutes_so_far`. With none, nothing does.
  Time that an earlier release counted for a lone author stays counted.
- **Outages.** The forum notes the time every minute. After a restart, however quick, nothing since
  the last note is counted. Nor is a gap of over five minutes while the server runs, as from a stall
  or a change of the machine's date. A shorter gap counts, and so does time when the server runs but
  can't be reached.
- **A lack of room.** Every clock stops within a minute of the server's memory being 70% full, or of
  its disk having under 1 MiB free, and the log says so each minute until there's room again. A
  quota that doesn't show in the disk's free space stops them only once it refuses the notes of the
  time, which may be some while after it refuses the longest objections. No other write stands in
  for a note, so at most the first five minutes of each such spell count.

### Readers and edits
- A reader counts for each affected group that they're in when they confirm, and still counts if
  they later leave it. Neither fetching a proposal nor replying to an objection confirms reading it.
- A substantive edit is any change that can be seen, even a corrected typo or a rewrapped line. Only
  blanks at the end of a line or of the text are ignored.
- A group stays in the review when an edit removes its part, and its clock restarts.

### Objections
- Any member may object, even from a group that isn't affected, and may object again after being
  overruled. An objection outlasts edits, and its author's leaving.
- An objection begins on the turn of the proposal's author. The author's reply to it, or any new
  version, even one that only adds blanks, makes it the objector's. The objector's reply makes it
  the author's. A reply by a steward who isn't a party changes no turn. An objection to one's own
  proposal is always on the objector's turn.
- A referral can't be taken back. The parties may still reply after it, and the objector may still
  withdraw. Stewards may rule with or without one, but a forum needs a second steward before it can
  rule on the first one's proposals.
- A reply or a referral is refused, in this order, for an unknown proposal or objection (404), a
  member who may not send it (403 `not_a_party`), an objection that no longer stands (409
  `not_standing`) and a decided proposal (409 `decided`).

### Groups
- A member who isn't a steward may only make a change to their group that can't cost it any of its
  chance. New interests include all of the old ones. A new calendar names the same zone, has no
  minute of the week that the old one lacks, and keeps each day off from today on, by the group's
  own date. So it takes a steward to undo a member's change, even a mistaken one. Stewards are
  trusted with any change.
- Each accepted request to set a calendar, interests or terms is recorded, even if the value is the
  same. Creating a group isn't, and nor are the changes made before the forum kept this record.
- A change of calendar applies from when it's recorded, so a holiday that's recorded afterward
  doesn't take back hours that were counted.
- A new interest or higher terms apply to open proposals, and the group gets its full hours from
  when it takes an interest, even if it was already reviewing another part. A dropped interest or
  lower terms apply only to later proposals.
- In a very large forum, new interests or terms take some seconds to reach every open proposal, and
  count from when they reach it, for its holdups too. None is adopted before they have, and a
  confirmation in those seconds goes by the new terms. A change that's undone within those seconds
  may not reach them all.
- Accounts and groups can't be renamed or removed, since the record names them. To retire a group,
  a steward empties its interests.

### Holdups
- An unread member is in the group now, isn't the author, and doesn't count as its reader. They're
  listed by name. A group's holdups show even during a pause, and a decided proposal has none.
- Groups' holdups come first, by group name and then in the order of README.md's table. Objections'
  follow, oldest first. A to-do item's `kinds` are in the table's order too.

### Skips
- A skip lasts until it's taken back or the proposal gets a new version, even one that only adds
  blanks. Nothing else ends it: not saving identical words, confirming, objecting or ruling, nor
  losing a seat or a role.
- A skip hides a holdup just while that waits on someone who hasn't skipped the proposal. One such
  member is enough, even if the group needs more readers than that, or if it's the owner and they're
  a party to a `ruling`. So a skip never hides an `answer` or a `reconsider`, which wait on one
  person. While it hides nothing, a skip is still kept.
- A skip, or taking one back, is refused, in this order, for someone who isn't a member (403
  `not_a_member`), an unknown proposal (404) and a decided one (409 `decided`).

### The inbox and the times that are shown
- Someone's silence counts when the proposal can first be adopted, which is when the last affected
  group's hours end, since anyone can object until then. While its hours still run, confirming
  lowers it in the inbox only in a tie.
- `earliest_adoption` supposes that each group that's short of readers gets them now, and so allows
  for that group's last hour. A group's `hours_end_at` includes a last hour only once it has begun.
- "Two years", for a time that's shown or a `calendar` holdup, is 730 days.

### Repeats
- A different request under a used `Idempotency-Key` isn't a repeat. It counts towards a daily
  limit, and gets 409 `key_reused`, or 429 at that limit.
