// A proposal as the API shows it.
import error
import json { Json }
import ./forecast { Forecast }
import ./group { Terms }
import ./proposal { Proposal, Status }
import ./state { State }
import ./wording { Wording }

pub data Summary is Json {
  id: Text,
  title: Text,
  author: Text,
  posted_at: Moment,
  status: Status,
  version: Int,
}

pub fn summary(state: State, id: Str, proposal: Proposal) -> Summary {
  title = state.versions.read((id, proposal.version), version => version.wording.title)
    else panic("each version of a proposal is saved")

  Summary {
    id,
    title,
    author: proposal.author.name,
    posted_at: proposal.author.at,
    status: proposal.status,
    version: proposal.version,
  }
}

data ReviewView {
  terms: Terms,
  since_version: Int,
  minutes_counted: Int,
  hours_end_at: Moment?,
  readers: List<Text>,
}

ReviewView is Json { writes_null = true }

data ReadingView { name: Text, version: Int, at: Moment }

pub data ProposalView {
  id: Text,
  author: Text,
  posted_at: Moment,
  status: Status,
  decided_at: Moment?,
  earliest_adoption: Moment?,
  standing_objections: Int,
  version: Int,
  wording: Wording,
  groups: Map<Text, ReviewView>,
  seen_by: List<ReadingView>,
}

pub ProposalView is Json { writes_null = true }

// Don't call this in a change, since forecasting from sparse calendars can take seconds.
pub fn view(state: State, id: Str) -> ProposalView {
  proposal = error.found(state.proposals.get(id))
  readings = Map.of(state.readings.all().under(id).values(), reading => (reading.by.id, reading))
  forecast = Forecast(state, [Text(id)])
  var groups = Map<Text, ReviewView>()
  for name, review in proposal.reviews {
    groups[name] = ReviewView {
      terms: review.terms,
      since_version: review.since_version,
      minutes_counted: proposal.time_had(name, state.timesheet) / 1m,
      hours_end_at: forecast.hours_end(proposal, name),
      readers: review.readers.map(reader => readings[reader].by.name),
    }
  }

  ProposalView {
    id,
    author: proposal.author.name,
    posted_at: proposal.author.at,
    status: proposal.status,
    decided_at: proposal.decided_at,
    earliest_adoption: forecast.earliest_adoption(proposal),
    standing_objections: proposal.objections.size,
    version: proposal.version,
    wording: state.wording(id, proposal.version),
    groups,
    seen_by: readings
      .map((_, reading) => ReadingView {
        name: reading.by.name,
        version: reading.version,
        at: reading.by.at,
      })
      .sorted_by(seen => seen.at),
  }
}
