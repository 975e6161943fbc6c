// Runs of weeks, each with the hours that one weekday has in them. They're kept apart and in order,
// so that a week is found by halving, however many runs there are and however long they last.

import ./hours { Hours }

// It includes the week `from`, but not the week `to`. `hours` is none if the office is closed.
pub data Run { from: Int, to: Int, hours: Hours? } where from < to

pub type Runs { items: List<Run> }
  claim every j in 0..@items.size {
    every i in 0..j { @items[i].to <= @items[j].from }
  }

pub spec fn Runs.gives(self, week: Int, hours: Hours?) -> Bool {
  any run in @items { run.from <= week < run.to and run.hours == hours }
}

pub fn Runs.new() -> Runs {
  claim every week: Int, hours: Hours? { not result.gives(week, hours) }

  Runs { items: [] }
}

// Returns a run that has any of these weeks.
pub fn Runs.find(self, from: Int, to: Int) -> Run? {
  claim if result is some(run) {
    max(from, run.from) < to and @gives(max(from, run.from), run.hours)
  }

  claim every week: Int, hours: Hours? {
    if from <= week < to and @gives(week, hours) { result is not none }
  }

  run = try @items.get(@items.partition_point(earlier => earlier.to <= from))
  if max(from, run.from) < to { run } else { none }
}

// The run is joined to any that it overlaps.
pub fn Runs.add(edit self, run: Run) {
  proved require every week: Int, hours: Hours? {
    if run.from <= week < run.to and @gives(week, hours) { hours == run.hours }
  }

  claim every week: Int, hours: Hours? {
    @gives(week, hours)
      == ((old self).gives(week, hours) or (run.from <= week < run.to and hours == run.hours))
  }

  first = @items.partition_point(other => other.to <= run.from)
  end = @items.partition_point(other => other.from < run.to)
  if first == end {
    @items.insert(first, run)
    return
  }

  from = min(run.from, @items[first].from)
  to = max(run.to, @items[end - 1].to)
  spec earlier = @items

  // The runs that go all fit in the joined one, and have its hours.
  prove every i in first..end {
    from <= earlier[i].from and earlier[i].to <= to and earlier[i].hours == run.hours
  } by {
    prove @gives(max(run.from, earlier[i].from), earlier[i].hours)
  }

  @items.remove_range(first + 1, end)
  @items[first] = Run { ..run, from, to }
}
