# Notes

## Open questions
There are none.

## Rules that must always hold
1. Nothing is adopted until every affected group has had its full working hours and its minimum
   number of readers.
2. Only a real chance to respond is counted: never our nights or holidays, nor time when the
   proposal was paused, the forum was down, the disk was full beyond a short spell, or our group had
   no members besides the proposal's author.
3. Nothing is adopted over my objection, and only I or a recorded ruling can clear it.
4. A substantive edit restarts the clock, and the count of readers, for the groups that it affects.
5. Once a proposal is decided, its text and the record of who had seen it never change.
6. My inbox has every open proposal by someone else that affects one of my groups, and puts first
   those where my silence is about to count. One that needs only time is never `counted`.
7. Nobody counts as a group's reader unless they were in it, and confirmed it themselves.
8. Only its author withdraws a proposal, and only an upheld objection rejects it.
9. Only a steward can add to our working hours, take away a coming holiday, or drop our interests.
10. Every change to our calendar, interests or terms stays on record, with who made it.
11. Nothing is adopted until each affected group has had its last hour.
12. Whatever keeps an open proposal from adoption, besides time, is on the to-do list of a member
    who can act on it.
13. A reply or a referral never clears an objection or changes a clock, and stays on record as it
    was made, with who made it.
14. A skip never counts as reading, and changes no clock, objection or inbox.
15. Nobody else can skip a proposal for me.
16. Repeating a saved write never costs me anything, or tells me that I'm over a limit.

## Other rules
- The author who can clear an objection is the objection's. A proposal's author can't clear an
  objection to it.
- A ruling is made by a steward who wrote neither the proposal nor the objection. So a forum needs a
  second steward before it can rule on the first one's proposals.
- A substantive edit is any change that can be seen, even a corrected typo or a rewrapped line. Only
  blanks at the end of a line or of the text are ignored.
- An author doesn't count as a reader. A group with too few other members holds the proposal up
  until it has enough.
- Someone's silence counts when the proposal can first be adopted, which is when the last affected
  group's hours end, since anyone can object until then.
- An objection begins on the turn of the proposal's author. The author's reply to it, or any new
  version, even one that only adds blanks, makes it the objector's. The objector's reply makes it
  the author's. An objection to one's own proposal is always on the objector's turn.
- A reply doesn't confirm reading. A steward who isn't a party may reply, which changes no turn.
- An objection keeps its first referral, which can't be taken back. Its parties may still reply, and
  the objector may still withdraw it. Stewards may rule with or without one.
- A reply or a referral is refused, in this order, for an unknown proposal or objection (404), a
  member who may not send it (403 `not_a_party`), an objection that no longer stands (409
  `not_standing`) and a decided proposal (409 `decided`).
- The two years of a `calendar` holdup are 730 days, as for the times that are shown.
- A last hour that hasn't begun isn't "still owed", for a `calendar` holdup. So if a group has had
  its ordinary hours, lacks readers and is away for years, only the lack of readers shows.
  `calendar` follows once they've confirmed.
- A skip lasts until it's taken back or the proposal gets a new version, even one that only adds
  blanks. Nothing else ends it: not saving identical words, confirming, objecting or ruling, nor
  losing a seat or a role.
- If everyone that a holdup waits on has skipped the proposal, the skips are kept, but it's on the
  list of each of them, with just the kinds of such holdups. It goes again once the holdup waits on
  someone who hasn't skipped it. So a skip never hides an `answer` or a `reconsider`, which wait on
  one person.
- One member who hasn't skipped a proposal is enough to keep a holdup off the lists of those who
  have, even if the group needs more readers than that. It returns to them once that member has
  confirmed. For a `ruling`, the owner is enough even if they're a party, since they can appoint a
  steward.
- A skip, or taking one back, is refused, in this order, for someone who isn't a member (403
  `not_a_member`), an unknown proposal (404) and a decided one (409 `decided`).
- A member who isn't a steward may only make a change to their group that can't cost it any of its
  chance. New interests include all of the old ones. A new calendar names the same zone, has no
  minute of the week that the old one lacks, and keeps each day off from today on, by the group's
  own date. So it takes a steward to undo a member's change, even a mistaken one.
- Stewards are trusted with any change to a calendar or interests, as they are with seats and terms.
- Each accepted request to set a calendar, interests or terms is recorded, even if the value is the
  same. Creating a group isn't, and nor are the changes made before the forum kept this record.
- From the confirmation that gives a group its minimum number of readers, it's owed 60 more counted
  minutes, its last hour. They run alongside its ordinary hours. Further readers add nothing, and
  nor does confirming again, or a higher `min_readers` that the group already meets.
- If a restarted clock or a higher `min_readers` leaves a group short of readers, the confirmation
  that makes them up begins a new last hour. The old one doesn't run on, and until the new one
  begins, `hours_end_at` goes by the group's ordinary hours alone.
- A group that had its readers in data saved before there were last hours is owed none.
- A group that takes an interest in a part of an open proposal gets its full hours from then, even
  if it was already reviewing another part.
- Dropping an interest or lowering a group's terms applies only to later proposals. Raising its
  terms applies to open ones too.
- In a very large forum, new interests or terms take some seconds to reach every open proposal, and
  count from when they reach it. None is adopted before they have. A change that's undone within
  those seconds may not reach them all. A confirmation in those seconds goes by the new terms. A
  proposal's holdups go by them once they've reached it.
- A change of calendar applies from when it's recorded. A holiday recorded afterward doesn't take
  back hours that were counted.
- A group with no members gains no time, so it holds up the proposals that it's reviewing until
  someone is seated. The times that are shown for it suppose that someone is seated now.
- A group with just one member is as good as empty for that member's own proposals, last hour
  included. Its clocks for other proposals run as usual, and so does `working_minutes_so_far`. Time
  that an earlier release counted for a lone author stays counted.
- A reader counts for each affected group that they're in when they confirm, and still counts if
  they later leave it.
- Any member may object, even from a group that isn't affected, and may object again after being
  overruled. An objection outlasts edits, and its author's leaving.
- A group stays in the review when an edit removes its part, and its clock restarts.
- The forum notes the time every minute. After a restart, however quick, nothing since the last note
  is counted. Nor is a gap of over five minutes while the server runs, as from a stall or a change
  of the machine's date. A shorter one counts as usual.
- A full disk refuses those notes, and no other write stands in for one, so at most the first five
  minutes of each spell count.
- Time counts while the server runs but can't be reached, as when its network is down.
- Every clock stops within a minute of the server's memory being 70% full, or of its disk having
  under 1 MiB free, since objections would soon be refused. The log says so each minute, until
  there's room again. A quota that doesn't show in the disk's free space stops them only once it
  refuses the notes, which may be some time after it refuses the longest objections.
- Fetching a proposal doesn't confirm reading it. While its hours still run, confirming lowers it in
  the inbox only in a tie.
- A different request under a used `Idempotency-Key` isn't a repeat. It counts towards a daily
  limit, and gets 409 `key_reused`, or 429 at that limit.
- Accounts and groups can't be renamed or removed, since the record names them. To retire a group,
  a steward empties its interests.
