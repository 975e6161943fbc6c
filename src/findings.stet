// What a comparison found, grouped by cause.

import ./causes { Answers, Cause }
import ./minutes { deadline_text, start_text }

const examples_per_cause = 3

// One start that was compared. `cause` is none if the two methods agree.
pub data Outcome { answers: Answers, cause: Cause? }

type Group { count: Int = 0, listed: List<Answers> = [] }

pub type Findings {
  pub readonly lists_all: Bool,
  pub readonly outcomes: ProofOnly<List<Outcome>>,  // All that has been added, in order.
  agreed: Int,
  groups: Map<Cause, Group>,
}
  claim @agreed == @outcomes.count(outcome => outcome.cause is none)
  claim @agreed + @groups.values().sum(group => group.count) == @outcomes.size
  claim every cause: Cause {
    found = with_cause(@outcomes, cause)
    match @groups.get(cause) {
      some(group) => group.count == found.size > 0 and group.listed == examples(found, @lists_all)
      none => found.size == 0
    }
  }

spec fn with_cause(outcomes: [Outcome], cause: Cause) -> [Answers] {
  outcomes.filter(outcome => outcome.cause == cause).map(outcome => outcome.answers)
}

spec fn examples(found: [Answers], lists_all: Bool) -> [Answers] {
  if lists_all { found } else { found[..min(found.size, 3)] }
}

pub fn Findings.new(lists_all: Bool) -> Findings {
  claim result.lists_all == lists_all and result.outcomes.size == 0

  Findings { lists_all, outcomes: proof_only([]), agreed: 0, groups: Map() }
}

// `cause` is none if the two methods agree.
pub fn Findings.add(edit self, answers: Answers, cause: Cause?) {
  claim @outcomes == old @outcomes + [Outcome { answers, cause }]
  claim @lists_all == old @lists_all

  @outcomes = proof_only(@outcomes + [Outcome { answers, cause }])
  found = cause else {
    @agreed += 1
    return
  }

  edit group = @groups.get_or_insert(found, Group {})
  group.count += 1
  if @lists_all or group.count <= examples_per_cause { group.listed.push(answers) }
}

pub fn Findings.has_unexplained(self) -> Bool {
  claim result == any outcome in @outcomes { outcome.cause == :unexplained }

  @groups.has(:unexplained)
}

fn heading(cause: Cause) -> Str {
  claim (result == "Deliberate change") == cause.is_deliberate
  claim (result == "Unexplained") == (cause is :unexplained)
  claim (result == "Office dates") == (cause is :office_dates)

  if cause.is_deliberate { return "Deliberate change" }
  if cause is :office_dates { return "Office dates" }
  if cause is :unexplained { "Unexplained" } else { "Old fault" }
}

spec fn starts_text(count: Int) -> [u8] {
  decimal_with_commas(count) + if count == 1 { " start" } else { " starts" }
}

spec fn answers_text(answers: Answers) -> [u8] {
  old_due = if answers.old_due is some(due) { start_text(due) } else { "none".bytes }
  "  start "
    + start_text(answers.start)
    + "  old "
    + old_due
    + "  new "
    + deadline_text(answers.new_due)
}

// The report's lines about one cause.
spec fn section(findings: Findings, cause: Cause) -> [[u8]] {
  found = with_cause(findings.outcomes, cause)
  if found.size == 0 { return [] }
  listed = examples(found, findings.lists_all)
  title = heading(cause).bytes + ": " + cause.title + " (" + starts_text(found.size) + ")"
  lines = [[], title] + listed.map(answers => answers_text(answers))
  if listed.size == found.size { return lines }
  lines + ["  and " + decimal_with_commas(found.size - listed.size) + " more"]
}

spec fn summary(outcomes: [Outcome]) -> [u8] {
  disagreed = outcomes.size - outcomes.count(outcome => outcome.cause is none)
  "Compared "
    + starts_text(outcomes.size)
    + ". The methods disagree at "
    + decimal_with_commas(disagreed)
    + "."
}

// The report's lines. They depend on the outcomes, and not on the counts that are kept of them.
pub spec fn Findings.report(self) -> [[u8]] {
  [summary(@outcomes)] + Cause.all.flat_map(cause => section(self, cause))
}

pub spec fn printed_lines() -> [[u8]] { Console.print.calls.map(call => call.args.t.bytes) }

fn count_starts(count: Int) -> Text {
  claim result == starts_text(count)

  "{count.with_commas()} {if count == 1 { "start" } else { "starts" }}"
}

fn format_answers(answers: Answers) -> Text {
  claim result == answers_text(answers)

  old_due = answers.old_due.map(due => minutes.format_start(due)) else "none"
  new_due = minutes.format_deadline(answers.new_due)
  "  start {minutes.format_start(answers.start)}  old {old_due}  new {new_due}"
}

fn Findings.print_section(self, cause: Cause) {
  claim printed_lines() == section(self, cause)

  group = @groups.get(cause) else return
  Console.print("")
  Console.print("{heading(cause)}: {cause.title} ({count_starts(group.count)})")
  spec top = printed_lines()
  for index, answers in group.listed {
    invariant printed_lines() == top + group.listed[..index].map(done => answers_text(done))

    Console.print(format_answers(answers))
  }

  unlisted = group.count - group.listed.size
  if unlisted > 0 { Console.print("  and {unlisted.with_commas()} more") }
}

pub fn Findings.print(self) {
  claim printed_lines() == @report()

  disagreed = @groups.map((_, group) => group.count).sum()
  Console.print(
    "Compared {count_starts(@agreed + disagreed)}. The methods disagree at {disagreed.with_commas()}."
  )

  for index, cause in Cause.all {
    invariant printed_lines()
      == [summary(@outcomes)] + Cause.all[..index].flat_map(done => section(self, done))

    @print_section(cause)
  }
}

// No disagreement is left out: its cause has a section, which lists it if all were asked for.
pub proof fn every_disagreement_is_reported(findings: Findings, outcome: Outcome, cause: Cause) {
  require findings.outcomes.has(outcome) and outcome.cause == cause
  claim section(findings, cause).size > 2
  claim every line in section(findings, cause) { findings.report().has(line) }
  claim if findings.lists_all { section(findings, cause).has(answers_text(outcome.answers)) }
}
