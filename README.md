# When Silence Means Agreement

An HTTP proposal forum that treats silence as consent only after every affected group has had a
fair chance to read and object.

Groups record their working hours, their holidays and the parts of the project that they follow. A
proposal names its parts, and starts a clock for each group that follows one. That clock runs only
while the group is at work, the forum is up and no objection stands. Once every group has had its
hours and its confirmed readers, the proposal is adopted within a minute. NOTES.md has the rules,
and the questions that SPEC.md leaves open.

## Running it

    stet build
    OWNER_NAME=olga OWNER_PASSWORD='a long password' tmp/main

It listens on 127.0.0.1:8080 and saves to data/. `HOST`, `PORT` and `DATA` change those, and `HOSTS`
lists the names that it answers to. Time zones are built in, so rebuild it when a country changes
its clocks.

In another shell, set up a group, post a proposal, and answer it:

    token() { curl -s 127.0.0.1:8080/$1 -d "name=$2&password=a long password" | sed 's/.*"token":"\([^"]*\)".*/\1/'; }
    as() { t=$1 path=$2; shift 2; curl -s -H "Authorization: Bearer $t" "127.0.0.1:8080$path" "$@"; echo; }
    olga=$(token login olga) ann=$(token join ann)

    as $olga /groups --json '{
      "name": "nairobi", "interests": ["labs"], "terms": {"working_hours": 16, "min_readers": 1},
      "calendar": {"zone": "Africa/Nairobi",
        "hours": [{"days": ["mon", "tue", "wed", "thu", "fri"], "from": "09:00", "to": "17:00"}],
        "holidays": [{"first": "2027-12-24", "last": "2027-12-27"}]}}'
    as $olga /groups/nairobi/members/ann -X PUT
    id=$(as $olga /proposals --json '{"title": "Use metric units", "text": "Doses go in mg.",
      "parts": {"labs": "Old results are converted."}}' | cut -d '"' -f 4)

    as $ann /inbox
    as $ann /proposals/$id/readers --json '{"version": 1}'
    as $ann /proposals/$id/objections --json '{"reason": "Our scales show pounds."}'
    as $ann /proposals/$id

## Routes

Anyone can make an account, but only members can use the forum. A member is a steward, or someone
whom a steward has put in a group. The owner is a steward, and appoints the others.

| Route | Who | What it does |
|-|-|-|
| `POST /join`, `/login`, `/logout` | Anyone | The first two take `name` and `password`, and return a `token` |
| `PUT`, `DELETE /stewards/:name` | The owner | Appoints or dismisses a steward |
| `POST /groups` | A steward | Creates a group, as above |
| `PUT`, `DELETE /groups/:group/members/:name` | A steward | Adds or removes a member |
| `PUT /groups/:group/terms` | A steward | Sets `working_hours` and `min_readers` |
| `PUT /groups/:group/calendar` | Its members, or a steward | Sets `zone`, `hours` and `holidays`. Hours past midnight are two shifts, the first ending at `24:00` |
| `PUT /groups/:group/interests` | Its members, or a steward | Sets `interests`, the parts that it follows |
| `GET /groups`, `/groups/:group` | A member | Lists the groups, or shows one |
| `POST /proposals` | A member | Posts one, as above. Some group has to follow each part |
| `GET /proposals` | A member | Lists them by `?status=`: `open` (the default), `adopted`, `withdrawn` or `rejected` |
| `GET /proposals/:id` | A member | Shows its wording, each group's time and readers, and `seen_by` |
| `PUT /proposals/:id` | Its author | Saves a new version. Changing `title` or `text` restarts every group, and changing one of `parts` restarts that part's groups |
| `GET /proposals/:id/versions/:number` | A member | Shows a version, and whose clocks it started |
| `POST /proposals/:id/withdrawal` | Its author | Withdraws it |
| `POST /proposals/:id/readers` | Any other member | Confirms having read the current `version` |
| `POST`, `GET /proposals/:id/objections` | A member | Objects with a `reason`, or lists the objections and rulings |
| `POST …/objections/:objection_id/withdrawal` | The objector | Clears it |
| `POST …/objections/:objection_id/ruling` | A steward who is neither party | Records a `decision` and a `reason`. `overruled` clears it, and `upheld` rejects the proposal |
| `GET /inbox` | A member | Lists others' open proposals that affect their groups |

In the inbox, each item's `silence` is `about_to_count`, `counted` (the hours are over and you've
read it, but it lacks other readers) or `paused`. They come in that order, and then by
`earliest_adoption`, which is null while a proposal is paused or if it's over two years off.

A list with more pages has a `next`, to pass as `?from=`. An error is `{"error", "message"}`. A write
that repeats an `Idempotency-Key` header gets the first reply.

The limits are 50 groups, 500 open proposals (25 for each author), 20 parts and 100 versions for each
proposal, 100 objections to one by each member, and 64 KiB for a request.

## What's proved, and what's only tested

| Rule | Proved | Checked on every change, or only tested |
|-|-|-|
| Full hours and readers | An adopted proposal has the hours and readers of every group in its review, and its author is never one of those readers. Posting or editing brings in every group that follows a named part, and no group is ever dropped or has its terms eased | That no affected group was missed is checked at each adoption. That a ready proposal does get adopted is tested |
| Only a real chance counts | A group is never credited with more time than has passed, or with any of a gap of over five minutes in the forum's running. A clock gains no more than its group is credited, and nothing while it's paused | Which hours are working hours, across time zones, clock changes and holidays, is tested against a count of each minute |
| Objections | A paused proposal isn't adopted, and an edit doesn't end a pause. On every route, a saved objection is cleared only by its author, or by a ruling in the name of a steward who is neither party | That every saved objection has been cleared is checked at each adoption. That each pauses its proposal until then is tested |
| Edits | A change to the title, the text or a part's section leaves each group that it affects with no time and no readers | What counts as the same words, and that the route passes the edit on and leaves other groups alone, is tested |
| A final record | On every route, a decided proposal, its versions and its readings never change, and only the member records their own reading | How they're shown is tested |
| The inbox | Sorting loses nothing, and puts the items that are about to count first, soonest first | Which items those are, and their times, is tested |

The tests also compare generated histories with a minute-by-minute model, try each route as each
kind of caller, race requests, inject crashes and disk faults, and run the built server at its limits.
