# When Silence Means Agreement

An HTTP proposal forum that treats silence as consent only after every affected group has had a
fair chance to read and object.

Groups record their working hours, their holidays and the parts of the project that they follow. A
proposal names its parts, and starts a clock for each group that follows one. That clock runs only
while the group is at work and has a member besides the author, the forum is up and no objection
stands. Once every group has had its hours, its confirmed readers and a last hour for those readers
to object in, the proposal is adopted in about a minute. Whatever else holds it up is on somebody's
to-do list. NOTES.md has the rules, and any question that's still open.

## Running it

    stet build
    OWNER_NAME=olga OWNER_PASSWORD='a long password' tmp/main

It listens on 127.0.0.1:8080 and saves to data/. `HOST`, `PORT` and `DATA` change those, and `HOSTS`
lists the names that it answers to. Time zones are built in, so rebuild it when a country changes
its clocks. The whole record is kept in memory, so if the log says that memory is nearly full, give
it more with `STET_MEMORY`. The clocks stop while memory or the disk is nearly full.

In another shell, set up a group, post a proposal, and answer it:

    token() { curl -s 127.0.0.1:8080/$1 -d "name=$2&password=a long password" | sed 's/.*"token":"\([^"]*\)".*/\1/'; }
    as() { t=$1 path=$2; shift 2; curl -s -H "Authorization: Bearer $t" "127.0.0.1:8080$path" "$@"; echo; }
    olga=$(token login olga) ann=$(token join ann)

    as $olga /groups --json '{
      "name": "nairobi", "interests": ["labs"], "terms": {"working_hours": 16, "min_readers": 1},
      "calendar": {"zone": "Africa/Nairobi",
        "hours": [{"days": ["mon", "tue", "wed", "thu", "fri"], "from": "09:00", "to": "17:00"}],
        "holidays": [{"first": "2027-12-24", "last": "2027-12-27"}]}}'
    as $olga /groups/nairobi/members/ann -X PUT
    id=$(as $olga /proposals --json '{"title": "Use metric units", "text": "Doses go in mg.",
      "parts": {"labs": "Old results are converted."}}' | cut -d '"' -f 4)

    as $ann /inbox
    as $ann /proposals/$id/readers --json '{"version": 1}'
    as $ann /proposals/$id/objections --json '{"reason": "Our scales show pounds."}'
    as $ann /proposals/$id

## Routes

Anyone can make an account, but only members can use the forum. A member is a steward, or someone
whom a steward has put in a group. The owner is a steward, and appoints the others.

| Route | Who | What it does |
|-|-|-|
| `POST /join`, `/login`, `/logout` | Anyone | The first two take `name` and `password`, and return a `token`. A name can't have an `@` |
| `PUT`, `DELETE /stewards/:name` | The owner | Appoints or dismisses a steward |
| `POST /groups` | A steward | Creates a group, as above |
| `PUT`, `DELETE /groups/:group/members/:name` | A steward | Adds or removes a member |
| `PUT /groups/:group/terms` | A steward | Sets `working_hours` and `min_readers` |
| `PUT /groups/:group/calendar` | Its members, or a steward | Sets `zone`, `hours` and `holidays`. Hours past midnight are two shifts, the first ending at `24:00` |
| `PUT /groups/:group/interests` | Its members, or a steward | Sets `interests`, the parts that it follows |
| `GET /groups`, `/groups/:group` | A member | Lists the groups, or shows one |
| `GET /groups/:group/changes` | A member | Lists the `changes` to its calendar, interests and terms, oldest first. Each has `by`, `at`, `what`, and the whole value as `was` and `now` |
| `POST /proposals` | A member | Posts one, as above. Some group has to follow each part |
| `GET /proposals` | A member | Lists them by `?status=`: `open` (the default), `adopted`, `withdrawn` or `rejected` |
| `GET /proposals/:id` | A member | Shows its wording, each group's time and readers, and `seen_by` |
| `PUT /proposals/:id` | Its author | Saves a new version. Changing `title` or `text` restarts every group, and changing one of `parts` restarts that part's groups |
| `GET /proposals/:id/versions/:number` | A member | Shows a version, and whose clocks it started |
| `POST /proposals/:id/withdrawal` | Its author | Withdraws it |
| `POST /proposals/:id/readers` | Any other member | Confirms having read the current `version` |
| `POST`, `GET /proposals/:id/objections` | A member | Objects with a `reason`, or lists the objections and rulings |
| `POST …/objections/:objection_id/withdrawal` | The objector | Clears it |
| `POST …/objections/:objection_id/ruling` | A steward who is neither party | Records a `decision` and a `reason`. `overruled` clears it, and `upheld` rejects the proposal |
| `POST …/objections/:objection_id/replies` | A party, or a steward | Replies with a `text`, limited as a reason is. The parties are the objector and the proposal's author |
| `GET …/objections/:objection_id/replies` | A member | Lists the `replies`, oldest first. Each has `by`, `at` and `text` |
| `POST …/objections/:objection_id/referral` | A party | Asks for a ruling. The objection's `referral` then has the first party to ask as `by`, and `at` |
| `GET /proposals/:id/holdups` | A member | Lists its `holdups`: what keeps it from adoption, besides time |
| `GET /todo` | A member | Lists `items`, oldest proposal first: each `proposal` with a holdup that waits on them, and those holdups' `kinds` in the order below |
| `PUT`, `DELETE /proposals/:id/skip` | A member | Takes it off their to-do list until it has a new version, or takes that back. Nothing else changes |
| `GET /inbox` | A member | Lists others' open proposals that affect their groups |

It takes a steward to change a group's zone, add to its hours, take away a holiday that isn't over,
or drop an interest. A member who tries gets 403 `needs_steward`, and nothing changes.

In the inbox, each item's `silence` is `about_to_count`, `counted` or `paused`. It's `counted` just
when it isn't paused, you've read it, every group's hours and any last hour that has begun are over,
and some group lacks readers. They come in that order, and then by `earliest_adoption`, which is
null while a proposal is paused or if it's over two years off. It supposes that each group that's
short of readers gets them now, and so allows for that group's last hour. A group's `hours_end_at`
includes a last hour only once it has begun.

Each holdup has a `kind`. A decided proposal has none.

| Kind | When | It waits on |
|-|-|-|
| `readers` | A group is short of readers, and has enough unread members | Those members |
| `members` | It's short and has too few of those, or it has no members besides the author and is still owed time | Stewards |
| `calendar` | The time that it's still owed wouldn't end within two years, were its clock running | Stewards |
| `answer` | An objection stands, and it's the author's turn | The proposal's author |
| `reconsider` | It's the objector's turn | The objector |
| `ruling` | Instead of those two: it's been referred, or the party whose turn it is isn't a member now | Stewards who may rule, and always the owner, who can appoint one |

An unread member is in the group now, isn't the author, and doesn't count as its reader. The first
three kinds have `group`, `needed` (readers lacking, or 0) and `unread` (names, sorted), and show
even during a pause. They come first, by group name and then in the table's order. The others
follow, oldest objection first, with its id as `objection`. NOTES.md says whose turn it is.

A skip leaves a holdup to someone else. While everyone that it waits on has skipped the proposal,
it's on all of their lists anyway, and `kinds` has just such holdups.

A list with more pages has a `next`, to pass as `?from=`. An error is `{"error", "message"}`. A write
that repeats an `Idempotency-Key` header gets the first reply, even at a daily limit.

The limits are 50 groups, 500 open proposals (25 for each author), 20 parts and 100 versions for
each proposal, 100 objections to one by each member, and 64 KiB for a request. In any 24 hours, a
member may send 200 posts and edits, 200 requests to set a calendar, interests or terms, 200
replies, and 1,000 objections of over 500 bytes. Those four counts include refused tries but no
repeat of a saved write, and begin again at a restart.

## What's proved, and what's only tested

"On every route" means a rule in src/rules.stet that's proved of each route and background job,
including any that's added later. The proofs take the store's word for what it saves, and the server
library's for who the caller is. That only members can use the forum, that only the owner appoints
stewards, and the daily limits, with what a repeat gets at one, are only tested.

| Rule | Proved on every route | Where the proof stops |
|-|-|-|
| Full hours | A proposal is adopted only with the hours and readers that are owed to each group in its review, and to each group that follows one of its parts. No group is dropped from a review, or has its terms eased | That a ready proposal does get adopted, and how soon, is tested |
| The last hour | Once a group gets its readers, the proposal isn't adopted until its clock has counted 60 more minutes. The end of that hour doesn't move while it has them. A confirmation goes by the group's present minimum, even one that was only just raised | The times that are shown for it, and its place in the inbox, are tested |
| Real readers | A new reader for a group is the caller, has a seat in that group, has a saved reading of the current version, and isn't the author | That only stewards give seats and set terms, and that only they or its members change a group, is checked on every change |
| Changes to a group | Unless it's a steward's, a change has to pass the check for what could cost the group its chance | That the check catches a new zone, added hours, a lost holiday or a dropped interest is tested, as is that it lets a harmless change through. Within it, only the comparing of two sets of minutes or days is proved |
| A group's record | Each change to a group's calendar, interests or terms adds an entry with the caller's id, the time, and the value before and after. Every new entry is true, and none is changed or removed | That a request adds just one, even if it changes nothing, and how they're listed, are tested |
| Only a real chance counts | A clock starts from nothing, gains no more than the time that has passed, and gains nothing while it's paused or its group has no members besides the author. It stands still while the forum is marked as down or hasn't been marked as up in the last five minutes, and never makes up a gap of over five minutes. Unless the machine's date has been set back, it shows no more than has passed since the version that it started on was saved | Which hours are working hours, across time zones, clock changes, holidays and changes of calendar, is tested against a count of each minute. That a restart or a lack of memory or disk space marks the forum as down, that nothing marks it as up on a full disk, and that an outage of under five minutes isn't counted once it's back up, are tested |
| Objections | A proposal is paused by exactly its saved objections that stand, and isn't adopted until each is cleared. One is cleared only by its author, or by a ruling in the name of a steward who is neither party | That a valid objection is accepted is tested |
| Replies and referrals | Each is saved with the caller's id and the time, while the objection stands and the proposal is open, and is never changed or removed. A referral is a party's, and a reply is a party's or a steward's. A change that saves one changes no objection's outcome, no proposal, no reading and no group's time | That a valid one is accepted, that the saved text is the one that was sent, and the order of refusals, are tested |
| Skips | Only the member saves or takes back their own skip, and only of an open proposal. A change that does either changes nothing else in the forum's record, so no reading, clock or objection | That a valid one is accepted, that it outlasts a restart and ends with a new version, that the inbox looks the same after it, and the order of refusals, are tested |
| Other endings | Only its author withdraws a proposal. It's rejected when an objection to it is upheld, and at no other time | That a valid withdrawal or ruling is accepted is tested |
| Edits | Only its author adds a version. If the saved words of the title, the text or a part's section change, each group that's reviewing them has no time and no readers | That other groups are left alone, that only blanks at the end of a line are ignored, and that the saved words are the ones that were sent, is tested |
| A final record | A decided proposal, its versions, its readings and its objections never change, and only the member records their own reading. Each counted reader has a reading | The proofs go by accounts' ids. The names beside them, and how it's all shown, are tested |

The three lists have proofs of their own. The routes that send them are only tested.

| List | Proved | Only tested |
|-|-|-|
| The inbox | It has just the open proposals by others that one of your groups is reviewing. That includes each one with a part that your group follows, once a change to the group has reached it. An item is `paused` just when an objection stands, and `counted` just as is said above, so never when it needs only time. `about_to_count` items come first, soonest first | The times, `has_read` and `groups` |
| Holdups | An open proposal's holdups name each objection that stands. They name each group that's short of readers, is owed time with no members besides the author, or whose hours aren't forecast to end. A decided proposal has none. Each holdup waits on at least one member, given that there's an owner. `readers` is given only if the group has an unread member, and `answer` or `reconsider` only if that party is still a member | The forecast, that nothing else is called a holdup, which kind each has, whose turn it is, that each waits on the right people, and the order |
| A to-do list | It has just the proposals with a holdup that waits on you, and those holdups' kinds. It may leave a holdup out only if you've skipped the proposal and can leave it to someone who hasn't. So whoever skips, each holdup is on somebody's list | That a skip does take a holdup off your list, and the order |

Four things are proved only of a forum that began empty on this release: a proposal is paused by
exactly its objections, each reader has a reading, no open proposal misses a group, and no clock
shows more time than has passed. Data from an earlier release isn't checked for them, though each
adoption checks its own objections and groups.

The tests break each rule on purpose, and compare generated histories with two plain models: one of
a single proposal over days, and one of the whole forum through its routes, with every inbox, holdup
and to-do list. They also try each route as each kind of caller, race requests, inject crashes and
disk faults, and run the built server at its limits. Their full disk is a simulated one, which takes
a short objection or a seating as a real one does.

Size is only tested. slow/crowd.stet gives 500 proposals 100 readers in each of 50 groups, changes
the groups, and reads an inbox and a to-do list. It takes two to seven minutes, so the gate leaves
it out:

    stet build && stet build slow/crowd.stet --dev -o tmp/crowd
    top=$PWD; cd "$(mktemp -d)"
    PROGRAM=$top/tmp/main PORT=8090 URL=http://127.0.0.1:8090 $top/tmp/crowd 2> log

No script waits the hour that it takes to adopt those, but each is adopted in a change of its own.
