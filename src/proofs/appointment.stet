// Why a change of service keeps a rinse in its window.
part of appointment

// It's the chosen service, with the stages from `first` up to `end` narrowed to suit `had`.
spec fn is_narrowed(had: Service, service: Service, chosen: Service, first: Int, end: Int) -> Bool {
  service.name == chosen.name
    and service.stages.size == chosen.stages.size
    and every i, stage in service.stages {
      if first <= i < end {
        is_overlap(stage, had.stages[i], chosen.stages[i])
      } else {
        stage == chosen.stages[i]
      }
    }
}

proof fn lengths_add_up(stages: [Stage], times: [Minute], first: Size, end: Size) {
  require first <= end <= stages.size and end < times.size
  require every i in first..end {
    stages[i].shortest <= times[i + 1] - times[i] <= stages[i].longest
  }

  claim may_last(stages[first..end], times[end] - times[first])

  if first < end { lengths_add_up(stages, times, first, end - 1) }
}
