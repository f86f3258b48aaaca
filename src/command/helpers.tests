// What the tests of the command share.
import server/scenarios { CommandResult, run_command }
import /src/main { with_tool }

pub const one_port = """
  node port
    stack BAY1 max 3 holds TEA RICE WOOL
    stack Y1 max 3
    stack Y2 max 3 holds SALT
    stack LANE max 1
  """

pub fn at_port(lines: Str) -> Text { "{one_port}\n{lines}\n" }

const three_nodes = """
  node ship
    stack BAY1 max 3 holds TEA RICE WOOL
  node yard
    stack Y1 max 2
  node gate
    stack LANE max 1
  """

pub fn on_three_nodes(lines: Str) -> Text { "{three_nodes}\n{lines}\n" }

// This is for use inside `with_tool`.
pub fn report_of(options: Str, input: Str) -> Text {
  finished = run_command(options, input: input)
  expect finished.exit_code == 0 and finished.stderr == ""
  finished.stdout
}

pub fn check_report(input: Str, printed: Str, options: Str = "") {
  with_tool(() => {
    expect run_command(options, input: input) == CommandResult { stdout: "{printed}\n" }
  })
}

pub fn check_mistake(input: Str, line: Int) {
  with_tool(() => {
    refused = run_command("", input: input)
    expect refused.exit_code == 1 and refused.stdout == ""
    expect refused.stderr.starts_with("yard: line {line}: ")
  })
}
