// Works out a trial's details from its own message and its block's header.
import ./frames { Frame }
import ./message { Detail, Header, PlanId, Trial }

pub fn is_header_of(header: Header, trial: Trial) -> Bool {
  header.plan == trial.plan
    and header.block == trial.block
    and trial.values.size <= header.details.size
}

pub fn merge(trial: Trial, header: Header) -> List<Detail> {
  require is_header_of(header, trial)
  claim is_merge_of(result, trial, header)

  var details = copy header.details
  for at, value in trial.values {
    if value != "" { details[at].value = value }
  }

  details
}

// The details of a trial whose header was lost. Every header of a plan has the same names, so any
// of them can label the trial's own values.
pub fn own_details(trial: Trial, names: Map<PlanId, List<Text>>) -> List<Detail> {
  List.filled_by(trial.values.size, at => Detail {
    name: names.get(trial.plan)?.get(at) else "unnamed_{at + 1}",
    value: trial.values[at],
  })
}

pub fn names_by_plan(recorded: [Frame]) -> Map<PlanId, List<Text>> {
  var names = Map<PlanId, List<Text>>()
  for frame in recorded {
    if frame is :header(header) { names[header.plan] = header.names() }
  }

  names
}

pub spec fn is_merge_of(details: [Detail], trial: Trial, header: Header) -> Bool {
  header.plan == trial.plan
    and header.block == trial.block
    and details.size == header.details.size
    and every at in 0..details.size {
      details[at].name == header.details[at].name
        and details[at].value
          == if own_value(trial, at) != "" {
            own_value(trial, at)
          } else {
            header.details[at].value
          }
    }
}

spec fn own_value(trial: Trial, at: Int) -> Str {
  if 0 <= at < trial.values.size { trial.values[at] } else { "" }
}
