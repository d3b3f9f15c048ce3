// Puts a run's findings into words.
import unicode
import ./evidence
import ./groups { Group, Survey }
import ./projection { PoolSize, Waste }
import ./trials { Counters, Overlap, ThreadId }
import ./watchers { Manner, Watched }

pub table Verdict | exit_code: u8 {
  no_group        | 0
  group_found     | 1
  inconclusive    | 3
}

pub data Style {
  entry_name: Text,
  pools: List<PoolSize> = [],
  jobs_per_second: Int = 100,
  lists_threads: Bool = false,
  projects_groups: Bool = true,
  warm_up_jobs: Int = 0,
}

pub data Report { verdict: Verdict, text: Text }

pub fn hundredths(amount: Int) -> Text { (F64(amount) / 100.0).to_fixed(1) }

// Writes sorted ids with their runs shortened, as in "3-6, 9".
fn id_ranges(ids: [ThreadId]) -> Text {
  var runs = List<(Int, Int)>()
  for id in ids.sorted() {
    if edit runs.last() is some(run) and run.1 + 1 == id { run.1 = id } else { runs.push((id, id)) }
  }

  runs.map(((first, last)) => if first == last { "{first}" } else { "{first}-{last}" }).join(", ")
}

fn describe(survey: Survey, watched: Watched, style: Style) -> Text {
  name = match watched.object {
    _ if survey.is_entry(watched) => style.entry_name
    :file(_, inode) => "the pipe or socket with inode {inode}"
    :eventfd(id) => "eventfd {id}"
    :local(_, _) => "a timer or other anonymous descriptor"
  }

  first = watched.watchers[0]
  "{name} (fd {first.descriptor} in process {first.process}, {watched.watchers.size} watchers)"
}

fn advice(manner: Manner) -> Str {
  match manner {
    :own_epoll | :own_edge_epoll =>
      "registered it without EPOLLEXCLUSIVE. Add that flag, or give each its own."
    :shared_epoll => "share a level-triggered epoll instance. Try EPOLLONESHOT or EPOLLET."
    :exclusive => "registered it to be woken one at a time."
    :blocking => "block on it directly."
  }
}

fn explain(survey: Survey, group: Group, style: Style) -> List<Text> {
  var lines = List<Text>()
  match group.cause {
    :descriptors(causes) => for watched in causes {
      lines.push("Cause: {describe(survey, watched, style)}")
      for manner in Manner.all {
        count = watched.watchers.count(watcher => watcher.manner == manner)
        if count > 0 { lines.push("  {count} {advice(manner)}") }
      }
    }
    :suspects(suspects) => {
      lines.push("No cause is named, since /proc doesn't show which of their descriptors fired.")
      for watched in suspects { lines.push("Suspect: {describe(survey, watched, style)}") }
    }
    :unseen(sleep) => {
      lines.push("No cause is named, since /proc shows no descriptor that links them.")
      lines.push("They sleep {sleep.description}.")
      lines.push(
        if sleep is :poll {
          "Those calls register nothing, so check whether they all pass {style.entry_name}."
        } else {
          "If each does a stage of the job, these wakeups are needed after all."
        }
      )
    }
    :too_few_jobs => lines.push(
      "No cause is named, since too few jobs reached each of their listeners. Try more --trials."
    )
    :turns => {
      lines.push("No cause is named, since they take turns to wait on {style.entry_name}.")
      lines.push("A job wakes the one whose turn it is, and passing the turn on wakes any others.")
    }
  }

  lines
}

pub fn waste_row(label: Str, waste: Waste, style: Style) -> List<Text> {
  var row: List<Text> = [label, hundredths(waste.wakeups)]
  if waste.cpu_ns is some(ns) {
    micros = F64(ns) / 1000.0
    row.push(micros.to_fixed(if ns < 1000 { 3 } else { 0 }))  // So that it isn't rounded to 0.
    row.push((micros * F64(style.jobs_per_second) / 10_000.0).to_fixed(1))
  }

  row
}

// `heading` goes above the rows' labels.
pub fn waste_table(heading: Str, rows: List<List<Text>>, style: Style) -> List<Text> {
  headings: List<Text> = [
    heading,
    "needless/job",
    "CPU us/job",
    "% of a core at {style.jobs_per_second} jobs/s",
  ]
  unicode.format_table([headings] + rows, [:right, :right, :right, :right])
    .trim_end()
    .lines()
    .map(line => copy line)
}

fn project(survey: Survey, group: Group, style: Style) -> List<Text> {
  var rows = List<List<Text>>()
  is_fixed = survey.wakes_next_in_line(group)
  for waste in projection.project(survey.history, group.members, style.pools, is_fixed) {
    if waste.pool == group.members.size {
      rows.push(waste_row("(now) {waste.pool}", waste, style))
    } else if style.projects_groups {
      rows.push(waste_row("{waste.pool}", waste, style))
    }
  }

  premise = if is_fixed {
    "each job wakes just the next in line"
  } else {
    "the same share of them wakes"
  }

  ["Waste, if the workers are idle and {premise}:"].list() + waste_table("pool", rows, style)
}

fn group_section(survey: Survey, number: Int, group: Group, style: Style) -> Text {
  woken = hundredths(survey.history.woken_per_job(group.members))
  together = max(
    survey.history.trials_together(group.members),
    survey.history.regulars_samples(group.members).count(each => each.trial > 1),
  )
  var lines: List<Text> = [
    "Threads: {id_ranges(group.members)}",
    "They woke together in {together} of {survey.history.round_count} trials.",
  ]

  lines.append(explain(survey, group, style))
  lines.append(project(survey, group, style))
  if survey.history.wasted_per_job(group.members) is :hidden {
    lines.push("The background hid the processor time. Try a shorter --window, or slower timers.")
  }

  "Group {number}: each job wakes {woken} of {group.members.size} threads\n  {lines.join("\n  ")}\n"
}

// Lists the shared descriptors that weren't linked to any group, those with the same watchers
// together.
fn unblamed_section(survey: Survey, found: [Group], style: Style) -> Text {
  named = Set.of(found.flat_map(group => match group.cause {
    :descriptors(linked) | :suspects(linked) => linked.map(watched => watched.object)
    :unseen(_) | :too_few_jobs | :turns => []
  }))

  unblamed = survey.watched.filter(each => each.watchers.size > 1 and not named.has(each.object))
  if unblamed.is_empty() { return "" }
  var text = "Shared, but not blamed:\n"
  placed = groups.members_of(found)
  dispatchers = survey.dispatchers()
  for threads, objects in unblamed.group_by(watched => watched.threads_except(dispatchers)) {
    for watched in objects { text.add("  {describe(survey, watched, style)}\n") }
    text.add(
      if survey.woke_together(threads) {
        "    Its watchers' wakeups are explained above.\n"
      } else if objects.any(watched => survey.is_untold(watched))
          or (threads.all(id => placed.has(id)) and survey.history.bursts(threads) > 0) {
        "    Too few jobs reached it to tell. Try more --trials.\n"
      } else {
        "    Its watchers weren't seen to wake together.\n"
      }
    )
  }

  text
}

fn mean(periods: [Counters], count: fn(Counters) -> Int) -> Text {
  (F64(periods.sum(count)) / F64(periods.size)).to_fixed(2)
}

fn threads_section(survey: Survey) -> Text {
  var rows: List<List<Text>> = [
    ["thread", "process", "name", "trial", "control", "allowance", "preempted"],
  ]
  for id, thread in survey.threads {
    track = survey.history.tracks.get(id) else panic("a survey has only measured threads")
    rows.push([
      "{id}",
      "{thread.process}",
      thread.name,
      mean(track.trials, each => each.voluntary),
      mean(track.controls, each => each.voluntary),
      "{track.allowance}",
      "{mean(track.trials, each => each.involuntary)}/{mean(track.controls, each => each.involuntary)}",
    ])
  }

  "Mean context switches in a period:\n"
    + unicode.format_table(rows, [:right, :right, :left, :right, :right, :right, :right])
}

table warm_up_line(jobs: Int) -> Text {
  0    => ""
  1    => "Warmed up with 1 job.\n"
  else => "Warmed up with {jobs} jobs.\n"
}

fn trials_section(kept: Int, discarded: [Overlap]) -> Text {
  var text = "Kept {kept} of {kept + discarded.size} trials, each with a control period.\n"
  for overlap in Overlap.all {
    count = discarded.count(each => each == overlap)
    if count > 0 {
      text.add("  Discarded {count} because {overlap.description}.\n")
    }
  }

  text
}

fn jobs_woke_somebody(survey: Survey) -> Bool {
  claim if result {
    any thread, _ in survey.history.tracks { survey.history.ever_woke_more_in_trial(thread) }
  }

  listeners = Set.of(
    survey.watched.filter(each => survey.is_entry(each)).flat_map(each => each.threads())
  ).keys()
  everyone = survey.threads.keys()
  history = survey.history
  history.responds(listeners)
    or history.responds(everyone)
    or everyone.any(thread => history.is_regular(thread))
}

// Says why finding no group doesn't clear the service. There are no reasons if it does.
fn doubts(survey: Survey) -> List<Text> {
  history = survey.history
  dispatchers = survey.dispatchers()
  var reasons = List<Text>()
  if history.woken.any(thread => not survey.threads.has(thread)) {
    reasons.push(
      "trials woke threads that came or went during the run. Have the service keep its workers."
    )
  }

  if survey.is_masked() {
    reasons.push(
      "two or more threads woke in nearly every control period, which can hide a group. "
        + "Try a shorter --window."
    )
  }

  bursts = survey.sets().map(set => history.bursts(set)).max() else 0
  if bursts >= evidence.min_bursts {
    reasons.push(
      "{bursts} trials woke several threads together, as no control period did. "
        + "Try more --trials, or a longer --warm-up."
    )
  }

  doubtful = survey.doubtful_listeners().size
  if doubtful > 0 {
    reasons.push(
      "too few jobs reached {doubtful} of the {survey.entry.size} listeners to tell. Try more --trials."
    )
  }

  // Those would explain any lack of evidence, so the vaguer reasons are only given without them.
  if not reasons.is_empty() {
    reasons
  } else if not jobs_woke_somebody(survey) {
    ["jobs woke nobody, as far as the background shows. Check the job, or try more --trials."]
  } else if survey.watched.any(
    each => evidence.may_wake_together(history.samples(each.threads_except(dispatchers)))
  ) {
    ["jobs seem to wake several watchers, but that could be chance. Try more --trials."]
  } else if not survey.rules_out_groups() {
    [
      "there's too little evidence for or against a group. Try more --trials, or a shorter --window.",
    ]
  } else {
    []
  }
}

fn caveats(survey: Survey, unmeasured: Int) -> Text {
  var text = ""
  noisy = survey.history.tracks.count((_, track) => track.allowance > 0)
  if noisy > 0 {
    text.add(
      "Note: {noisy.with_noun("thread", "threads")} woke in most control periods. "
        + "That can hide some of a job's wakeups.\n"
    )
  }

  restless = survey.threads.count((_, thread) => thread.wait is :running)
  if restless > 0 {
    text.add(
      "Note: {restless.with_noun("thread", "threads")} never settled into one wait. "
        + "Descriptors and unfinished jobs there can't be seen.\n"
    )
  }

  if unmeasured > 0 {
    text.add(
      "Note: left out {unmeasured.with_noun("thread", "threads")} that came or went during the run.\n"
    )
  }

  text
}

// `unmeasured` is the number of threads that lived through only part of the run.
pub fn write(survey: Survey, discarded: [Overlap], unmeasured: Int, style: Style) -> Report {
  claim if survey.history.round_count < 10 {
    result.verdict is :inconclusive
  } else {
    (result.verdict is :group_found) == not survey.find_groups().is_empty()
  }

  // Clearing a service takes evidence, and a sign that the jobs reached it.
  claim if result.verdict is :no_group {
    survey.rules_out_groups()
      and any thread, _ in survey.history.tracks { survey.history.ever_woke_more_in_trial(thread) }
  }

  // And the evidence has to cover every thread that a job may have woken.
  claim if result.verdict is :no_group {
    every thread in survey.history.woken { survey.threads.has(thread) }
  }

  // Whatever the background, a service isn't cleared if two linked threads woke in every trial.
  claim if survey.has_two_that_always_woke() { result.verdict is not :no_group }

  // Nor if two of them woke in nearly every control period, whatever the trials showed.
  claim if survey.has_two_that_seldom_rested() { result.verdict is not :no_group }

  // Nor if too few jobs reached a listener that could wake a herd.
  claim if result.verdict is :no_group { survey.doubtful_listeners().is_empty() }

  // Nor if three trials each woke two or more of a set whose background is steady.
  claim if result.verdict is :no_group {
    every set in survey.sets() {
      if every id in set { survey.history.is_steady(id) } {
        survey.history.trials_that_woke_two(set) < 3
      }
    }
  }

  var sections: List<Text> = [
    warm_up_line(style.warm_up_jobs) + trials_section(survey.history.round_count, discarded),
  ]

  if survey.history.round_count < evidence.min_samples {
    sections.push(
      "Inconclusive: it takes {evidence.min_samples} trials. "
        + "Stop any other traffic, and make --window longer than a job.\n"
    )
    return Report { verdict: :inconclusive, text: sections.join("\n") }
  }

  woken = hundredths(survey.history.woken_per_job(survey.threads.keys()))
  sections[0].add(
    "Each job wakes about {woken} of {survey.threads.size.with_noun("thread", "threads")}, "
      + "allowing for the background.\n"
  )

  found = survey.find_groups()
  for index, group in found {
    sections.push(group_section(survey, index + 1, group, style))
  }

  reasons = if found.is_empty() { doubts(survey) } else { [] }
  for reason in reasons { sections.push("Inconclusive: {reason}\n") }
  verdict: Verdict = if not found.is_empty() {
    :group_found
  } else if not reasons.is_empty() {
    :inconclusive
  } else {
    sections.push("No group of threads woke together.\n")
    :no_group
  }

  sections.push(unblamed_section(survey, found, style))
  if style.lists_threads { sections.push(threads_section(survey)) }
  sections.push(caveats(survey, unmeasured))
  Report { verdict, text: sections.filter(section => not section.is_empty()).join("\n") }
}
