// `unwrap explain` lists one link's targets. The claims on main.stet's `run` cover it too.
import io
import ../evidence { Outcome }
import ../judging
import ../layouts
import ../recordings { Recording }
import ../recovery { Link }
import ../reports
import ../stored
import ../verdicts { Verdict }

pub data NoSuchLink { number: Size, count: Size }

// `outcomes` has each of one link's targets, and how it fared in its own tests.
data Tested { recording: Recording, links: List<Link>, outcomes: List<(Size, Outcome)> }

// Prints what became of each of the link's targets. Returns 1 if the link is unresolved.
pub fn run(layout: Path, file: Path, number: Size) -> u8 {
  claim never uses files except [files.read]
  claim never uses files except [test_link, judging.judge_links]
  claim Recording.test_every_target.calls.size <= 1
  claim if succeeds { judging.has_judged_rightly(file) }

  // It gives the link the verdict that `recover` would, or calls it lost if no target passes.
  claim before reports.verdict_line(shown, _, finding) {
    shown == number
      and ((last judging.judge_links returned judged and judged.get(number) == finding)
        or (finding is :lost
          and any Recording.test_every_target(opened, _, _) returned _ {
            every contents: List<u8> {
              if io.holds(file.display(), contents) {
                stored.has_no_header(opened.evidence, contents, number)
              }
            }
          }))
  }

  claim if succeeds {
    any reports.verdict_line(_, _, finding) returned _ {
      result == (if finding is :restored(_) { 0 } else { 1 })
    }
  }

  var tested = test_link(layout, file, number)

  // If nothing passes, the other links can't matter. That's usual with a mistaken layout, which is
  // also when judging them would take longest.
  verdict: Verdict = if tested.has_passing_target() {
    judging.judge_links(edit tested.recording, tested.links)[number]
  } else {
    :lost
  }

  io.with_stdout(add => {
    for (start, outcome) in tested.outcomes { add(reports.target_line(start, outcome, verdict)) }
    add(reports.verdict_line(number, tested.links[number].low_bits, verdict))
  })

  if verdict is :restored(_) { 0 } else { 1 }
}

// Prints how each of the link's targets fared in its own tests. Returns 1 if none passes.
pub fn run_quickly(layout: Path, file: Path, number: Size) -> u8 {
  // It only reads to test the link, once, and gives no verdict.
  claim never uses files except [files.read]
  claim never uses files except [test_link]
  claim Recording.test_every_target.calls.size <= 1
  claim judging.judge_links never called and reports.verdict_line never called

  tested = test_link(layout, file, number)
  io.with_stdout(
    add => for (start, outcome) in tested.outcomes { add(reports.outcome_line(start, outcome)) }
  )

  if tested.has_passing_target() { 0 } else { 1 }
}

fn test_link(layout: Path, file: Path, number: Size) -> Tested {
  // Beyond the layout and the table, it only reads to test the link's targets.
  claim never uses files except [layouts.load, recordings.open, Recording.test_every_target]

  var recording = recordings.open(file, layouts.load(layout), :whole_table)
  links = recording.links()
  link = links.get(number) else fail NoSuchLink { number, count: links.size }
  outcomes = recording.test_every_target(number, link.low_bits)
  judging.check_ties(recording.evidence.layout, links)  // The errors above come first.

  Tested { recording, links, outcomes }
}

fn Tested.has_passing_target(self) -> Bool {
  @outcomes.any(((_, outcome)) => outcome is :passes(_))
}
