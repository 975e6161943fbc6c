// What a comparison found, grouped by cause.

import ./causes { Answers, Cause }
import ./minutes

const examples_per_cause = 3

type Group { count: Int = 0, listed: List<Answers> = [] }

pub type Findings { lists_all: Bool, agreed: Int, groups: Map<Cause, Group> }

pub fn Findings.new(lists_all: Bool) -> Findings {
  Findings { lists_all, agreed: 0, groups: Map() }
}

// `cause` is none if the two methods agree.
pub fn Findings.add(edit self, answers: Answers, cause: Cause?) {
  found = cause else {
    @agreed += 1
    return
  }

  edit group = @groups.get_or_insert(found, Group {})
  group.count += 1
  if @lists_all or group.count <= examples_per_cause { group.listed.push(answers) }
}

pub fn Findings.has_unexplained(self) -> Bool { @groups.has(:unexplained) }

fn heading(cause: Cause) -> Str {
  if cause.is_deliberate { return "Deliberate change" }
  if cause is :unexplained { "Unexplained" } else { "Old fault" }
}

fn count_starts(count: Int) -> Text {
  "{count.with_commas()} {if count == 1 { "start" } else { "starts" }}"
}

fn format_answers(answers: Answers) -> Text {
  old_due = answers.old_due.map(due => minutes.format_start(due)) else "none"
  new_due = minutes.format_deadline(answers.new_due)
  "  start {minutes.format_start(answers.start)}  old {old_due}  new {new_due}"
}

pub fn Findings.write(self, print: fn(Str)) {
  disagreed = @groups.map((_, group) => group.count).sum()
  print(
    "Compared {count_starts(@agreed + disagreed)}. The methods disagree at {disagreed.with_commas()}."
  )

  for cause in Cause.all {
    group = @groups.get(cause) else continue
    print("")
    print("{heading(cause)}: {cause.title} ({count_starts(group.count)})")
    for answers in group.listed { print(format_answers(answers)) }
    unlisted = group.count - group.listed.size
    if unlisted > 0 { print("  and {unlisted.with_commas()} more") }
  }
}
