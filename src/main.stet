// Searches several depots' registers for a lost item. The claim is standard input, and the one
// argument is the scenario that plays the depots and the operator.
import io
import ./gather
import ./outside { Outside }
import ./player { Player, Script }
import ./query { MissingLine, Query }
import ./report
import ./scenario { Scenario }
import ./syntax { MalformedLine }

const refused_code = 2
const output_lost_code = 4

// A reason not to search at all.
type Refusal { message: Text }

fn read_query() -> Query {
  input = io.read_stdin() catch _ { fail Refusal { message: "unreadable claim" } }
  query.parse(input) catch e {
    message = match e {
      MalformedLine(line) => "malformed claim line {line.number}"
      MissingLine(line) => "missing {line.key}"
    }

    fail Refusal { message }
  }
}

fn read_scenario(path: Path) -> Scenario {
  input = io.read(path) catch _ { fail Refusal { message: "unreadable scenario" } }
  scenario.parse(input) catch line {
    fail Refusal { message: "malformed scenario line {line.number}" }
  }
}

fn run() -> u8 {
  [path] = Env.args() else fail Refusal { message: "usage: one scenario path" }
  asked = read_query()
  searches = with Script = read_scenario("{path}"), Outside = Player {} { gather.gather(asked) }

  found = report.report(asked, searches)
  io.write_stdout(found.text()) catch e { return io.report(output_lost_code, "output lost: {e}") }

  summary = found.summary
  if summary.state != :complete {
    io.print_error("incomplete {summary.complete}/{summary.depots}")
  }

  summary.state.exit_code
}

fn main() -> u8 {
  run() catch refusal {
    io.print_error(refusal.message)
    refused_code
  }
}
