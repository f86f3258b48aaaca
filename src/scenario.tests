import random
import ./samples

const terminal_text = "node ship\nstack BAY max 2 holds A B\nnode yard\nstack Y max 3\n"

test "a scenario is read, with its comments, blank lines and CR LFs" {
  text = "\u{feff}# Hi\r\n\r\n{terminal_text}\tat 7 move B to Y # Now.\r\nat 1 crash yard for 20"
  expect parse(text) == Scenario {
    script: Script {
      layout: Layout {
        node_count: 2,
        sites: [Site { owner: 0, limit: 2, start: [0, 1] }, Site { owner: 1, limit: 3, start: [] }],
      },
      requests: [Request { at: 7, order: Order { request: 0, container: 1, to: 1 } }],
      crashes: [Crash { at: 1, node: 1, outage: 20 }],
    },
    nodes: ["ship", "yard"],
    places: ["BAY", "Y"],
    containers: ["A", "B"],
  }
}

test "every valid scenario is read as it was written" (seed: Int) {
  var rng = random.new(seed)
  given = samples.random_scenario(edit rng, has_jobs: each(false, true), has_deadlines: true)
  expect parse(samples.text_of(given)) == given
}

// Ends each line in one of the three ways, though the last may have no ending.
fn with_any_endings(edit rng: random.Rng, lines: [Text]) -> Text {
  var text = ""
  for at, line in lines {
    text.add(line)
    endings = if text.ends_with("\r") { 2 } else { 3 }  // A line feed would make that a CR LF.
    if at + 1 < lines.size or rng.below(2) == 0 {
      text.add(["\r", "\r\n", "\n"][rng.below(endings)])
    }
  }

  text
}

test "a scenario has the lines that an editor shows, or is refused where editors disagree" (
  seed: Int,
) {
  var rng = random.new(seed), lines = List<Text>()
  given = samples.random_scenario(edit rng, has_jobs: true, has_deadlines: true)
  for line in samples.text_of(given).lines() {
    for _ in 0..rng.below(3) { lines.push(["", " ", "# node x"][rng.below(3)]) }
    lines.push(if rng.below(2) == 0 { line } else { "{line} # Why." })
  }

  expect parse(with_any_endings(edit rng, lines)) == given

  wrong = rng.below(lines.size)
  lines[wrong].insert(rng.below(lines[wrong].size + 1), each("\u{85}", "\u{2028}", "\u{2029}"))
  expect parse(with_any_endings(edit rng, lines)) fails Mistake {
    line: wrong + 1,
    message: "editors disagree on whether U+0085, U+2028 or U+2029 ends a line, so none is allowed",
  }
}

// What's wrong with a fifth line.
fn complaint(line: Str) -> Text {
  _ = parse(terminal_text + line) catch mistake {
    expect mistake.line == 5
    return mistake.message
  }

  "nothing"
}

test "a container can't start in two places, or in a stack that has no room" {
  expect complaint("stack Z max 1 holds A") == "there's already a container called A"
  expect complaint("stack Z max 2 holds C C") == "there's already a container called C"
  expect complaint("stack Z max 1 holds C D") == "Z holds more than its max of 1"
}

test "a name is declared once, before it's used" {
  expect complaint("node ship") == "there's already a node called ship"
  expect complaint("stack BAY max 1") == "there's already a stack called BAY"
  expect complaint("node a\u{1b}b") == "the name of a node has a control character"
  expect complaint("at 0 move C to Y") == "no container called C has been declared"
  expect complaint("at 0 move A to Z") == "no stack called Z has been declared"
  expect complaint("at 0 crash gate for 1") == "no node called gate has been declared"
}

test "numbers are in range" {
  number = each("-1", "x", "1.5", "1000000000001", "99999999999999999999999")
  line = each(
    "at {number} move A to Y",
    "at 0 move A to Y by {number}",
    "at {number} crash ship for 1",
    "at 1 crash ship for {number}",
  )
  expect complaint(line) == "{number} isn't a number of milliseconds from 0 to 1000000000000"
  expect complaint("at 1000000000000 crash ship for 0") == "nothing"
  expect complaint("stack Z max -1") == "-1 isn't a stack's height"
}

test "a scenario has the right shape" {
  expect complaint("node") == "expected 'node NAME'"
  expect complaint("lift A to Y") == "expected a line that begins with node, stack, at or move"
  expect complaint("move A to Y") == "a move outside a job needs 'at TIME' before it"
  expect parse("") fails Mistake { line: none, message: "a scenario needs at least one node" }
  expect parse("stack Y max 1") fails Mistake {
    line: 1,
    message: "a stack has to come after its node",
  }
}

test "a name that would be cut short, or misread in the report, is refused" {
  expect complaint(each("stack Z max 3 holds BOX#1 TEA RICE", "node gate#2", "at 0 move B to Y#2"))
    == "a name can't have a #, and a comment needs a space before it"
  expect complaint("stack Z max 1 holds -")
    == "a container can't be called -, which is how an empty stack is shown"
}

test "any kind of space parts two names" {
  expect parse("node n\nstack Z max 2 holds TEA\u{a0}RICE\u{a0}#1 #2").containers == ["TEA", "RICE"]
}

test "a job's steps are the moves below it, and each is after the one before" {
  given = parse(
    terminal_text
      + "at 5 job a\nmove B to Y\n\n# Next.\nmove A to Y\nat 1 move A to Y\n"
      + "at 2 job ship after a a\nmove A to BAY"
  )

  expect given.jobs == [
    Job { name: "a", after: [], first: 0, last: 1 },
    Job { name: "ship", after: [0, 0], first: 3, last: 3 },
  ]

  expect given.script.requests.map(request => request.at) == [5, 5, 1, 2]
  expect given.script.requests.map(request => request.order.after) == [[], [0], [], [1, 1]]
}

// What's wrong with the lines that follow a job, which is on lines 5 and 6.
fn mistake_in(lines: Str) -> Text {
  _ = parse("{terminal_text}at 0 job a\nmove B to Y\n{lines}") catch mistake {
    return "{mistake.line else 0}: {mistake.message}"
  }

  "nothing"
}

test "a job with no steps is a mistake on its own line" {
  rest = each("", "\n# Soon.\n\n", "\nat 0 move A to Y", "\nat 0 job c\nmove A to Y", "\nnode")
  expect mistake_in("at 0 job b{rest}") == "7: the job b has no steps"
}

test "any other statement ends a job" {
  statement = each("node gate", "stack Z max 1", "at 0 move A to Y", "at 0 crash ship for 1")
  expect mistake_in("{statement}\nmove A to Y")
    == "8: a move outside a job needs 'at TIME' before it"
}

test "a job has a new name, and is only after jobs above it" {
  (line, message) = each(
    ("at 0 job a", "there's already a job called a"),
    ("at 0 job b\u{1b}", "the name of a job has a control character"),
    ("at 0 job b#1", "a name can't have a #, and a comment needs a space before it"),
    ("at 0 job b after b", "no job called b has been declared"),
    ("at 0 job b after a c", "no job called c has been declared"),
    ("at 0 job b after # a", "expected 'at TIME job NAME' or 'at TIME job NAME after JOB...'"),
    ("at -1 job b", "-1 isn't a number of milliseconds from 0 to 1000000000000"),
  )

  expect mistake_in("{line}\nmove A to Y\nat 0 job c\nmove A to Y") == "7: {message}"
}

test "a step names a container and a stack" {
  expect mistake_in("move A") == "7: expected 'move CONTAINER to STACK'"
  expect mistake_in("move C to Y") == "7: no container called C has been declared"
  expect mistake_in("move A to Z") == "7: no stack called Z has been declared"
}

test "a plain move or a step may end with a deadline, which its job's other steps don't share" {
  lines = "at 7 move B to Y by 7 # Now.\nat 5 job a\nmove B to Y by 1000000000000\nmove A to Y"
  expect parse(terminal_text + lines).script.requests.map(request => request.order.deadline)
    == [7, 1_000_000_000_000, none]
}

test "a deadline is one time, no earlier than its move's or its job's" {
  (by_clause, message) = each(
    ("by", "expected 'by TIME' to end the line"),
    ("by 9 9", "expected 'by TIME' to end the line"),
    ("by 9 by 9", "expected 'by TIME' to end the line"),
    ("by noon", "noon isn't a number of milliseconds from 0 to 1000000000000"),
    ("by 4", "the deadline 4 is earlier than the move's time of 5"),
  )

  expect mistake_in("at 5 job b\nmove A to Y\n{each("at 5 ", "")}move A to Y {by_clause}")
    == "9: {message}"
}

test "a move's names are checked before its time, and its time before its deadline" {
  expect complaint("at x move C to Z by y") == "no container called C has been declared"
  expect complaint("at x move A to Z by y") == "no stack called Z has been declared"
  expect complaint("at x move A to Y by y").starts_with("x isn't a number")
}

test "a container or a stack can still be called by" {
  given = parse("node n\nstack by max 1 holds by\nat 0 move by to by\nat 0 move by to by by 3")
  expect given.script.requests.map(request => request.order.deadline) == [none, 3]
}
