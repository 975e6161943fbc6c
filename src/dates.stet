// An office's dated lines, and which of them decides a day. Holidays are left to calendar.stet.

import ./hours { Hours }
import ./minutes { Day }
import ./ranges { Range, Ranges }

// The hours are none if the line says "closed".
pub type DatedLine = single(Day, Hours?) | range(Range, Hours?)

pub fn DatedLine.first_day(self) -> Day {
  match self {
    :single(day, _) => day
    :range(range, _) => range.first
  }
}

pub fn DatedLine.last_day(self) -> Day {
  match self {
    :single(day, _) => day
    :range(range, _) => range.last
  }
}

pub spec fn DatedLine.covers(self, day: Int) -> Bool {
  match self {
    :single(date, _) => date == day
    :range(range, _) => range.covers(day)
  }
}

pub spec fn DatedLine.hours(self) -> Hours? {
  match self {
    :single(_, hours) | :range(_, hours) => hours
  }
}

// A day's hours, before any holiday or half day. `weekly` is what its weekday usually has.
pub spec fn hours_given(lines: [DatedLine], day: Int, weekly: Hours?) -> Hours? {
  single = lines.find_where(line => line is :single(_, _) and line.covers(day))
  closed = lines.find_where(line => line is :range(_, none) and line.covers(day))
  open = lines.find_where(line => line is :range(_, some(_)) and line.covers(day))
  if (single else closed else open) is some(index) { lines[index].hours() } else { weekly }
}

pub spec fn is_single_date(lines: [DatedLine], day: Int) -> Bool {
  any line in lines { line is :single(_, _) and line.covers(day) }
}

pub spec fn is_opened_by_single(lines: [DatedLine], day: Int) -> Bool {
  any line in lines { line is :single(_, some(_)) and line.covers(day) }
}

// An office can't have both of these lines.
pub spec fn clash(line: DatedLine, other: DatedLine) -> Bool {
  match (line, other) {
    (:single(day, _), :single(other_day, _)) => day == other_day
    (:range(_, some(_)), :range(_, some(_))) => any day: Int {
      line.covers(day) and other.covers(day)
    }
    else => false
  }
}

pub type Dates {
  pub readonly lines: List<DatedLine>,

  // The same lines, arranged so that a day can be looked up.
  singles: Map<Int, Hours?>,
  closed: Ranges,
  open: Ranges,
}
  claim every j in 0..@lines.size {
    every i in 0..j { not clash(@lines[i], @lines[j]) }
  }
  claim every day: Int, hours: Hours? {
    (@singles.get(day) == some(hours)) == any line in @lines {
      line is :single(_, _) and line.covers(day) and line.hours() == hours
    }
  }
  claim every day: Int, hours: Hours? {
    @closed.gives(day, hours) == any line in @lines {
      line is :range(_, none) and line.covers(day) and line.hours() == hours
    }
  }
  claim every day: Int, hours: Hours? {
    @open.gives(day, hours) == any line in @lines {
      line is :range(_, some(_)) and line.covers(day) and line.hours() == hours
    }
  }

pub fn Dates.new() -> Dates {
  claim result.lines.size == 0

  Dates { lines: [], singles: Map(), closed: Ranges.new(), open: Ranges.new() }
}

// Returns false, and adds nothing, if the line clashes with an earlier one.
pub fn Dates.add(edit self, line: DatedLine) -> Bool {
  claim result != any earlier in old @lines { clash(earlier, line) }
  claim @lines == if result { old @lines + [line] } else { old @lines }

  match line {
    :single(day, hours) => {
      if @singles.has(day) { return false }
      @singles[day] = hours
    }
    :range(range, none) => @closed.add(range, none)
    :range(range, hours) => {
      if @open.overlaps(range) { return false }
      @open.add(range, hours)
    }
  }

  @lines.push(line)
  true
}

pub fn Dates.has_single(self, day: Int) -> Bool {
  claim result == is_single_date(@lines, day)

  @singles.has(day)
}

pub fn Dates.has_open_single(self, day: Int) -> Bool {
  claim result == is_opened_by_single(@lines, day)

  @singles.get(day) is some(some(_))
}

pub fn Dates.hours_on(self, day: Size, weekly: Hours?) -> Hours? {
  claim result == hours_given(@lines, day, weekly)

  if @singles.get(day) is some(hours) { return hours }
  run = (@closed.find(day) else @open.find(day)) else return weekly
  run.hours
}
