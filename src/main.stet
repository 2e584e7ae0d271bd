// Searches several depots' registers for a lost item. The claim is standard input, and the one
// argument is the scenario that plays the depots and the operator.
import io
import ./gather
import ./output
import ./outside { Outside }
import ./player { Player, Script }
import ./query { ConflictingWord, MissingLine, Query }
import ./report { Report }
import ./scenario { Scenario }
import ./syntax { MalformedLine }

const refused_code = 2
const output_lost_code = 4

// A reason not to search at all.
type Refusal { message: Text }

fn read_query() -> Query {
  input = io.read_stdin() catch _ { fail Refusal { message: "unreadable claim" } }
  query.parse(input) catch e {
    message = match e {
      MalformedLine(line) => "malformed claim line {line.number}"
      MissingLine(line) => "missing {line.key}"
      ConflictingWord(conflict) => "conflicting word {conflict.word}"
    }

    fail Refusal { message }
  }
}

fn read_scenario(path: Path) -> Scenario {
  input = io.read(path) catch _ { fail Refusal { message: "unreadable scenario" } }
  scenario.parse(input) catch line {
    fail Refusal { message: "malformed scenario line {line.number}" }
  }
}

fn run() -> u8 {
  [path] = Env.args() else fail Refusal { message: "usage: one scenario path" }
  asked = read_query()
  searches = with Script = read_scenario("{path}"), Outside = Player {} { gather.gather(asked) }
  print_report(report.report(asked, searches))
}

// Returns the exit code.
fn print_report(found: Report) -> u8 {
  exit_code = print_result(found)

  // Every depot with a bad record has to be named (P9), so these lines follow `output lost` too.
  for line in output.bad_record_lines(found) { io.print_error(line) }
  exit_code
}

// Writes standard output, then says if it was lost or else if it's incomplete, and returns the exit
// code.
fn print_result(found: Report) -> u8 {
  io.write_stdout(output.text(found)) catch e {
    return io.report(output_lost_code, "output lost: {e}")
  }

  if output.incomplete_line(found.summary) is some(line) { io.print_error(line) }
  found.summary.state.exit_code
}

fn main() -> u8 {
  // R1: no search starts until both inputs have been accepted.
  claim before gather.gather(asked) { read_query returned asked and read_scenario returned _ }
  claim never uses Player.search except [gather.gather]

  // Inputs that have been accepted are always searched, and only once.
  claim if read_query returned _ and read_scenario returned _ { result != 2 }
  claim gather.gather.calls.size <= 1

  // Exit 2 means exactly that there was no search, and then nothing is printed.
  claim (result == 2) == (gather.gather never called)
  claim if result == 2 { io.write_stdout never called }

  // What's printed is the report on that gather, which covers each depot in the claim's order.
  claim if result != 2 and result != 4 {
    any gather.gather(asked) returned searches {
      found = report.report(asked, searches)
      io.printed() == output.text(found).bytes
        and found.depots.map(depot => depot.name) == asked.depots
    }
  }

  // It exits with 0 if every depot gave a valid answer, 3 if none did, and otherwise 1.
  claim (result == 4) == (io.write_stdout failed _)
  claim every gather.gather(asked) returned searches {
    answers = searches.count(search => report.has_valid_answer(search))
    result == 4
      or result == if answers == asked.depots.size { 0 } else if answers == 0 { 3 } else { 1 }
  }

  run() catch refusal {
    io.print_error(refusal.message)
    refused_code
  }
}
