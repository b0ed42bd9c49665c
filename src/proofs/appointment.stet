// Why a rinse stays in its window if each stage before it does.
part of appointment

proof fn lengths_add_up(stages: [Stage], times: [Minute], first: Size, end: Size) {
  require first <= end <= stages.size and end < times.size
  require every i in first..end {
    stages[i].shortest <= times[i + 1] - times[i] <= stages[i].longest
  }

  claim may_last(stages[first..end], times[end] - times[first])

  if first < end { lengths_add_up(stages, times, first, end - 1) }
}
