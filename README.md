# When Silence Means Agreement

This is an HTTP proposal forum for volunteers in many countries. It treats silence as consent only
after every affected group has had a fair chance to read and object, so that no decision slips
through while one region is asleep or on holiday.

Each group records its working hours, its holidays and the parts of the project that it follows. A
proposal names its parts, and starts a clock for each group that follows one. That clock runs only
while the group is at work and has a member besides the author, the forum is up and no objection
stands. The proposal is adopted once every group has had its hours, its confirmed readers, and a
last hour for those readers to object in. NOTES.md has the finer rules.

## Running it

    stet build
    OWNER_NAME=olga OWNER_PASSWORD='a long password' tmp/main

It listens on 127.0.0.1:8080 and saves to data/. `HOST`, `PORT` and `DATA` change those, and `HOSTS`
lists the names that it answers to. The whole record is kept in memory, so if the log says that
memory is nearly full, give it more with `STET_MEMORY`. Time zones are built in, so rebuild it when
a country changes its clocks.

## From a proposal to its adoption

In another shell, log in as Olga, the owner, and make an account for Ann.

    token() { curl -s 127.0.0.1:8080/$1 -d "name=$2&password=a long password" | sed 's/.*"token":"\([^"]*\)".*/\1/'; }
    as() { t=$1 route=$2; shift 2; curl -s -H "Authorization: Bearer $t" "127.0.0.1:8080$route" "$@"; echo; }
    olga=$(token login olga) ann=$(token join ann)

Olga creates a group and gives Ann a seat in it. So that you can try this at any time, the group is
always at work, and is owed just one hour and one reader.

    as $olga /groups --json '{
      "name": "nairobi", "interests": ["labs"], "terms": {"working_hours": 1, "min_readers": 1},
      "calendar": {"zone": "Africa/Nairobi", "hours": [
        {"days": ["mon", "tue", "wed", "thu", "fri", "sat", "sun"], "from": "00:00", "to": "24:00"}]}}'
    as $olga /groups/nairobi/members/ann -X PUT

Olga posts a proposal. Ann's inbox then has it, with `"silence":"about_to_count"` and an
`earliest_adoption` an hour from now.

    id=$(as $olga /proposals --json '{"title": "Use metric units", "text": "Doses go in mg.",
      "parts": {"labs": "Old results are converted."}}' | cut -d '"' -f 4)
    as $ann /inbox

Ann confirms that she has read it, and objects. That stops the clock, so the proposal shows
`"standing_objections":1` and `"earliest_adoption":null`. It's on Olga's to-do list, with
`"kinds":["answer"]`.

    as $ann /proposals/$id/readers --json '{"version": 1}'
    objection=$(as $ann /proposals/$id/objections --json '{"reason": "Our scales show pounds."}' | cut -d '"' -f 4)
    as $ann /proposals/$id
    as $olga /todo

Olga replies, and Ann withdraws her objection. The clock runs again, and the proposal has
`"holdups":[]`, which means that it needs only time.

    as $olga /proposals/$id/objections/$objection/replies --json '{"text": "We will send new scales."}'
    as $ann /proposals/$id/objections/$objection/withdrawal -X POST
    as $ann /proposals/$id/holdups

Nobody has to do anything more. Leave the server running, and it adopts the proposal within about a
minute of the hour's end. The proposal then shows `"status":"adopted"`, with Ann in `seen_by`.

    sleep 3720; as $ann /proposals/$id

## What's proved, and what's only tested

These are proved of every route and background job, including any that's added later. The proofs
take the store's word for what it saves, and the server library's for who the caller is.

- **Adoption.** A proposal is adopted only when each group that's reviewing it, or that follows one
  of its parts, has had its hours and its readers. Each group's clock also has to count 60 minutes
  after the group gets its readers. No group is dropped from a review, or has its terms eased.
- **Clocks.** A clock starts from nothing, and gains no more than the time that has passed. It gains
  nothing while the proposal is paused, while its group has no members besides the author, or while
  the forum is marked as down, and it never makes up a gap of over five minutes. Which hours are
  working hours is only tested, and so is that a restart, or a lack of memory or disk space, marks
  the forum as down.
- **Readers.** A group's new reader is the caller, has a seat in the group, has confirmed the
  current version, and isn't the author.
- **Edits.** Only its author edits a proposal. If the saved words that a group is reviewing change,
  it starts again with no time and no readers. That other groups are left alone, and that only
  blanks at the end of a line are ignored, is only tested.
- **Objections.** A proposal isn't adopted while an objection pauses it. Only the objector, or a
  ruling by a steward who is neither party, clears one.
- **Decisions.** Only its author withdraws a proposal, and it's rejected just when an objection is
  upheld. A decided proposal, its versions, its readings and its objections never change.
- **Replies and referrals.** Each is saved with the caller's id, is a party's or (for a reply) a
  steward's, and is never changed. Neither changes an objection's outcome, a clock or a reading.
- **Skips.** Only the member saves or takes back their own skip, and that changes nothing else in
  the forum's record.
- **Groups.** Each change to a calendar, interests or terms adds a true entry to the group's record,
  which is never rewritten. Unless it's a steward's, the change has to pass a check for what could
  cost the group its chance. That the check catches the right changes is only tested.

Four more things are proved only of a forum that began empty on this release. A proposal is paused
by exactly its standing objections, each counted reader has a reading on record, no open proposal
misses a group, and no clock shows more time than has passed, unless the machine's date was set
back. Older data isn't checked for those, though each adoption checks its own objections and groups.

The three lists have proofs of their own, though the routes that send them are only tested.

- **Your inbox** has just the open proposals by others that one of your groups is reviewing. Each
  has the right `silence`, and the `about_to_count` ones come first, soonest first. The times
  themselves are only tested.
- **An open proposal's holdups** name each standing objection, and each group that needs more than
  time, going by the forecast of its hours. Each waits on at least one member, given that there's an
  owner. The forecast, each holdup's kind, whom it waits on, and that nothing else is called a
  holdup, are only tested.
- **Your to-do list** has only what waits on you, and leaves a holdup out only if you've skipped the
  proposal and can leave it to someone who hasn't. So each holdup is on somebody's list. That a skip
  does take one off your list is only tested.

That only stewards give seats and set terms, and that only they or its members change a group, isn't
proved, but is checked on every change.

Everything else is only tested. That includes that a valid request is accepted and saved as it was
sent, that a ready proposal does get adopted, that only members use the forum and only the owner
appoints stewards, the limits and repeats, and how anything is shown. The tests break each checked
rule on purpose, compare generated histories with two plain models, race requests, simulate crashes
and full disks, and run the built server at its limits.

slow/crowd.stet also gives 500 proposals 100 readers in each of 50 groups, but doesn't wait for them
to be adopted. It takes two to seven minutes, so `stet test --scripts` leaves it out:

    stet build && stet build slow/crowd.stet --dev -o tmp/crowd
    top=$PWD; cd "$(mktemp -d)"
    PROGRAM=$top/tmp/main PORT=8090 URL=http://127.0.0.1:8090 $top/tmp/crowd 2> log

## Routes

Anyone can make an account, but only members can use the forum. A member is a steward, or someone
whom a steward has put in a group. The owner is a steward, and appoints the others. An objection's
parties are the objector and the proposal's author.

| Route | Who | What it does |
|-|-|-|
| `GET /healthz` | Anyone | Answers 200 while the server is serving, even if the clocks are stopped |
| `POST /join`, `/login` | Anyone | Take `name` and `password`, and return a `token`. A name can't have an `@` |
| `POST /logout` | Any account | Ends that token |
| `PUT`, `DELETE /stewards/:name` | The owner | Appoints or dismisses a steward |
| `POST /groups` | A steward | Creates a group, as above |
| `PUT`, `DELETE /groups/:group/members/:name` | A steward | Adds or removes a member |
| `PUT /groups/:group/terms` | A steward | Sets `working_hours` and `min_readers` |
| `PUT /groups/:group/calendar` | Its members, or a steward | Sets `zone`, `hours` and `holidays`, each of which is like `{"first": "2027-12-24", "last": "2027-12-27"}`. Hours past midnight are two shifts, the first ending at `24:00` |
| `PUT /groups/:group/interests` | Its members, or a steward | Sets `interests`, the parts that it follows |
| `GET /groups`, `/groups/:group` | A member | Lists the groups, or shows one |
| `GET /groups/:group/changes` | A member | Lists its `changes`, oldest first, each with `by`, `at`, `what`, `was` and `now` |
| `POST /proposals` | A member | Posts one, as above. Some group has to follow each part |
| `GET /proposals` | A member | Lists them, newest first, by `?status=`: `open` (the default), `adopted`, `withdrawn` or `rejected` |
| `GET /proposals/:id` | A member | Shows its wording, each group's time and readers, and `seen_by` |
| `PUT /proposals/:id` | Its author | Saves a new version. Changing `title` or `text` restarts every group, and changing one of `parts` restarts that part's groups |
| `GET /proposals/:id/versions/:number` | A member | Shows a version, and whose clocks it started |
| `POST /proposals/:id/withdrawal` | Its author | Withdraws it |
| `POST /proposals/:id/readers` | Any other member | Confirms having read the current `version` |
| `POST`, `GET /proposals/:id/objections` | A member | Objects with a `reason`, or lists the objections and rulings |
| `POST …/objections/:objection_id/withdrawal` | The objector | Clears it |
| `POST …/objections/:objection_id/ruling` | A steward who is neither party | Records a `decision` and a `reason`. `overruled` clears it, and `upheld` rejects the proposal |
| `POST …/objections/:objection_id/replies` | A party, or a steward | Replies with a `text` |
| `GET …/objections/:objection_id/replies` | A member | Lists the `replies`, oldest first, each with `by`, `at` and `text` |
| `POST …/objections/:objection_id/referral` | A party | Asks for a ruling. The objection's `referral` keeps the first party to ask |
| `GET /proposals/:id/holdups` | A member | Lists its `holdups`: what keeps it from adoption, besides time |
| `GET /todo` | A member | Lists each `proposal` with a holdup that waits on them, oldest first, with those holdups' `kinds` |
| `PUT`, `DELETE /proposals/:id/skip` | A member | Leaves its holdups to anyone else whom they wait on, until it has a new version, or takes that back |
| `GET /inbox` | A member | Lists others' open proposals that affect their groups |

It takes a steward to change a group's zone, add to its hours, take away a holiday that isn't over,
or drop an interest. A member who tries gets 403 `needs_steward`, and nothing changes.

An inbox item's `silence` is `paused` while an objection stands. Otherwise it's `counted` if you've
read it, every group's hours and any last hour that has begun are over, and some group lacks
readers. The rest are `about_to_count`. Those come first and the paused ones last, each in order of
`earliest_adoption`, which is null during a pause or if it's over two years off.

| A holdup's `kind` | When | It waits on |
|-|-|-|
| `readers` | A group is short of readers, and has enough unread members | Those members |
| `members` | It's short and has too few of those, or it has no members besides the author and is still owed time | Stewards |
| `calendar` | The time that it's still owed wouldn't end within two years, were its clock running | Stewards |
| `answer` | An objection stands, and it's the author's turn | The proposal's author |
| `reconsider` | It's the objector's turn | The objector |
| `ruling` | Instead of those two: it's been referred, or the party whose turn it is isn't a member now | Stewards who may rule, and always the owner, who can appoint one |

The first three kinds have `group`, `needed` (the readers that it lacks) and `unread` (names). The
others have the id of their `objection`.

A list with more pages has a `next`, to pass as `?from=`. The lists of proposals and of changes take
a `?limit=` of 1 to 200, which is 50 by default. Those of objections, replies and holdups ignore it,
and have up to 100 on a page. An error has an `error` code and a `message`. A write that repeats an
`Idempotency-Key` header gets the first reply, even at a daily limit.

## Limits

The forum has at most 50 groups and 500 open proposals, 25 of them by one author. A proposal has at
most 20 parts, 100 versions, and 100 objections by each member. A reason or a reply has at most
4,000 characters, and a request 64 KiB.

In any 24 hours, a member may send 200 posts and edits, 200 requests to set a calendar, interests or
terms, 200 replies, and 1,000 objections of over 500 bytes. Those counts include refused tries but
no repeat of a saved write, and begin again at a restart.
