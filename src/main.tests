// These tests run the real main on a simulated machine.
import sim
import server/scenarios { CommandResult, run_command, start_command }
import ./model

// The last four required lines of a claim. The defaults suit a test that isn't about timing.
fn limit_lines(
  deadline: Int = 2000,
  attempt: Int = 1000,
  tries: Int = 2,
  since: Str = "2024-05-01T00:00",
) -> Text {
  "since {since}\ndeadline {deadline}\nattempt {attempt}\ntries {tries}\n"
}

// This has only the required lines, with one depot and one word.
const shortest_claim = "depots a\nwords hat\n{limit_lines(deadline: 300, attempt: 300, tries: 1)}"

fn with_scenario(script: Str, scene: fn()) {
  scenarios.run(main, autostart: false, files: [("s.txt", script)], scene)
}

fn expect_result(input: Str, script: Str, expected: CommandResult) {
  with_scenario(script, () => { expect run_command("s.txt", input: input) == expected })
}

// These are the ways that a run can end. Each adds the last LF to `output`, and `errors` are the
// lines of standard error.
fn complete(output: Str) -> CommandResult { CommandResult { stdout: "{output}\n" } }

fn partial(output: Str, errors: [Str]) -> CommandResult {
  CommandResult { exit_code: 1, stdout: "{output}\n", stderr: "{errors.join("\n")}\n" }
}

fn nothing(output: Str, errors: [Str]) -> CommandResult {
  CommandResult { ..partial(output, errors), exit_code: 3 }
}

fn refused(message: Str) -> CommandResult { CommandResult { exit_code: 2, stderr: "{message}\n" } }

test "matches rank by score, time and tag" with scenarios {
  input = "depots north south\nwords black umbrella BLACK\n"
    + limit_lines(deadline: 1500, attempt: 1000, tries: 1)
  script = """
    reply north 300 answer
    item N-2 2024-05-02T10:00 Black umbrella
    item N-1 2024-05-02T10:00 umbrella black
    item N-3 2024-05-01T00:00 black glove
    item N-4 2024-04-30T23:59 black umbrella
    reply south 0 answer
    item S-1 2024-05-01T08:00 black umbrella
    """

  output = """
    result complete 2/2 matches 4 shown 4
    depot north complete tries 1 matches 3
    depot south complete tries 1 matches 1
    match 1 score 2 2024-05-01T08:00 S-1 south black umbrella
    match 2 score 2 2024-05-02T10:00 N-1 north umbrella black
    match 3 score 2 2024-05-02T10:00 N-2 north Black umbrella
    match 4 score 1 2024-05-01T00:00 N-3 north black glove
    """

  expect_result(input, script, complete(output))
}

test "failures are retried, and a bad record spoils its depot" with scenarios {
  input = "depots a b c d\nwords hat\n{limit_lines(deadline: 1500, attempt: 500, tries: 2)}"
  script = """
    reply a 100 fail
    reply a 0 answer
    item A-1 2024-05-02T10:00 red hat
    reply b 0 fail
    reply b 0 fail
    reply c silent
    reply d 0 answer
    item D-1 2024-05-02T10:00 red hat
    item broken
    """

  output = """
    result partial 1/4 matches 1 shown 1
    depot a complete tries 2 matches 1
    depot b failed tries 2 matches 0
    depot c timeout tries 2 matches 0
    depot d malformed tries 1 matches 0
    match 1 score 1 2024-05-02T10:00 A-1 a red hat
    """

  expect_result(input, script, partial(output, ["incomplete 1/4", "bad record d 2"]))
}

test "a retry after a long wait keeps its answer" with scenarios {
  input = "depots a\nwords hat\n{limit_lines(deadline: 4500, attempt: 60000, tries: 2)}"
  script = """
    reply a 4000 fail
    reply a 0 answer
    item A 2024-05-02T10:00 hat
    """

  output = """
    result complete 1/1 matches 1 shown 1
    depot a complete tries 2 matches 1
    match 1 score 1 2024-05-02T10:00 A a hat
    """

  expect_result(input, script, complete(output))
}

test "equal limits give deadline" with scenarios {
  input = "depots a b\nwords hat\n{limit_lines(deadline: 600, attempt: 600, tries: 3)}"
  script = """
    reply a 100 answer
    reply b silent
    """

  output = """
    result partial 1/2 matches 0 shown 0
    depot a complete tries 1 matches 0
    depot b deadline tries 1 matches 0
    """

  expect_result(input, script, partial(output, ["incomplete 1/2"]))
}

test "a cancellation keeps what has finished" with scenarios {
  input = "depots b a\nwords hat\n{limit_lines(deadline: 2000, attempt: 1500, tries: 1)}"
  script = """
    cancel 400
    reply a 0 answer
    item A-1 2024-05-02T10:00 hat
    reply b 1000 answer
    item B-1 2024-05-02T09:00 hat
    """

  output = """
    result partial 1/2 matches 1 shown 1
    depot b cancelled tries 1 matches 0
    depot a complete tries 1 matches 1
    match 1 score 1 2024-05-02T10:00 A-1 a hat
    """

  expect_result(input, script, partial(output, ["incomplete 1/2"]))
}

test "an empty scenario is silent" with scenarios {
  input = "depots a\nwords hat\n{limit_lines(deadline: 300, attempt: 1000, tries: 2)}"
  script = ""

  output = """
    result none 0/1 matches 0 shown 0
    depot a deadline tries 1 matches 0
    """

  expect_result(input, script, nothing(output, ["incomplete 0/1"]))
}

test "show cuts the list, and one tag may come from two depots" with scenarios {
  input = "show 2\ndepots b a\nwords hat\n"
    + limit_lines(deadline: 1500, attempt: 1000, tries: 1, since: "2024-02-29T10:00")
  script = """
    reply a 0 answer
    item X-1 2024-02-29T10:00 hat hat
    reply b 300 answer
    item X-1 2024-02-29T10:00 HAT
    item X-0 2024-03-01T10:00 hat
    """

  output = """
    result complete 2/2 matches 3 shown 2
    depot b complete tries 1 matches 2
    depot a complete tries 1 matches 1
    match 1 score 1 2024-02-29T10:00 X-1 a hat hat
    match 2 score 1 2024-02-29T10:00 X-1 b HAT
    """

  expect_result(input, script, complete(output))
}

test "a term finds an item by any of its names" with scenarios {
  input =
    "depots north\nwords umbrella/brolly/umbrellas grey/silver SILVER/Grey/grey\n" + limit_lines()
  script = """
    reply north 0 answer
    item N-1 2024-05-02T08:00 umbrella brolly umbrellas
    item N-2 2024-05-02T09:00 Silver BROLLY
    item N-3 2024-05-02T10:00 grey silver coat
    item N-4 2024-05-02T11:00 red brollies
    """

  output = """
    result complete 1/1 matches 3 shown 3
    depot north complete tries 1 matches 3
    match 1 score 2 2024-05-02T09:00 N-2 north Silver BROLLY
    match 2 score 1 2024-05-02T08:00 N-1 north umbrella brolly umbrellas
    match 3 score 1 2024-05-02T10:00 N-3 north grey silver coat
    """

  expect_result(input, script, complete(output))
}

test "an item has to have every needed term, and both lines score" with scenarios {
  input =
    "depots north south\nwords black rucksack Rucksack/BAG\nneed bag/rucksack\n" + limit_lines()
  script = """
    reply north 0 answer
    item N-1 2024-05-01T00:00 blue bag
    item N-2 2024-05-02T09:00 black phone
    item N-3 2024-04-30T23:59 black rucksack
    item N-4 2024-05-03T09:00 black rucksack
    reply south 50 answer
    item S-1 2024-05-02T10:00 green rucksack
    item S-2 2024-05-02T08:00 Black Bag
    """

  output = """
    result complete 2/2 matches 4 shown 4
    depot north complete tries 1 matches 2
    depot south complete tries 1 matches 2
    match 1 score 3 2024-05-03T09:00 N-4 north black rucksack
    match 2 score 2 2024-05-02T08:00 S-2 south Black Bag
    match 3 score 2 2024-05-02T10:00 S-1 south green rucksack
    match 4 score 1 2024-05-01T00:00 N-1 north blue bag
    """

  expect_result(input, script, complete(output))
}

test "with `need`, `words` may be left out" with scenarios {
  input = "need keys/key fob\ndepots a\n{limit_lines()}"
  script = """
    reply a 0 answer
    item A-1 2024-05-02T08:00 keys
    item A-2 2024-05-02T09:00 fob
    item A-3 2024-05-02T10:00 car Key with FOB
    """

  output = """
    result complete 1/1 matches 1 shown 1
    depot a complete tries 1 matches 1
    match 1 score 2 2024-05-02T10:00 A-3 a car Key with FOB
    """

  expect_result(input, script, complete(output))
}

test "excluded items are counted apart, and use up none of `show`" with scenarios {
  input = "depots a b\nwithout CHILD torn\nneed coat/jacket\nwords red\nshow 2\n{limit_lines()}"
  script = """
    reply a 0 answer
    item A-1 2024-05-01T08:00 red Child coat torn
    item A-2 2024-05-02T08:00 red child hat
    item A-3 2024-04-30T08:00 red child coat
    item A-4 2024-05-03T08:00 red childs jacket
    reply b 0 answer
    item B-1 2024-05-01T09:00 torn jacket
    item B-2 2024-05-02T09:00 blue coat
    item B-3 2024-05-03T09:00 green coat
    item B-4 2024-05-04T09:00 child coat
    """

  output = """
    result complete 2/2 matches 3 shown 2 excluded 3
    depot a complete tries 1 matches 1 excluded 1
    depot b complete tries 1 matches 2 excluded 2
    match 1 score 2 2024-05-03T08:00 A-4 a red childs jacket
    match 2 score 1 2024-05-02T09:00 B-2 b blue coat
    """

  expect_result(input, script, complete(output))
}

test "only a complete depot has excluded items" with scenarios {
  input = "depots a b c d\nwords hat\nwithout wool\n{limit_lines()}"
  script = """
    reply a 0 fail
    reply a 0 answer
    item A-1 2024-05-02T10:00 wool hat
    item A-2 2024-05-02T10:00 wool scarf
    reply b 0 answer
    item B-1 2024-05-02T10:00 red hat
    item B-1 2024-05-02T11:00 wool hat
    reply c 0 answer
    item C-1 2024-05-02T10:00 wool hat
    item C-2 2024-05-02T10:00 hat/cap
    reply d 0 fail
    reply d 0 fail
    """

  output = """
    result partial 1/4 matches 0 shown 0 excluded 1
    depot a complete tries 2 matches 0 excluded 1
    depot b malformed tries 1 matches 0 excluded 0
    depot c malformed tries 1 matches 0 excluded 0
    depot d failed tries 2 matches 0 excluded 0
    """

  expect_result(input, script, partial(output, [
    "incomplete 1/4", "bad record b 2", "bad record c 2",
  ]))
}

test "`without` shows its counts even if it excludes nothing" with scenarios {
  input = "depots a\nwords a/b/c/d/e/f/g/hat\nwithout wool\n{limit_lines()}"
  script = """
    reply a 0 answer
    item A-1 2024-05-02T10:00 red hat
    """

  output = """
    result complete 1/1 matches 1 shown 1 excluded 0
    depot a complete tries 1 matches 1 excluded 0
    match 1 score 1 2024-05-02T10:00 A-1 a red hat
    """

  expect_result(input, script, complete(output))
}

const two_umbrellas = """
  reply north 0 answer
  item N-1 2024-05-02T10:00 black phone
  reply south 0 answer
  item S-1 2024-05-03T09:00 Black umbrella
  reply east 0 answer
  reply west 0 answer
  item W-1 2024-05-02T08:00 red brolly
  """

test "`hide empty` leaves out the depots that have nothing, and still counts them" with scenarios {
  input =
    "depots west north south east\nneed umbrella/brolly\nwords black\nhide empty\n" + limit_lines()
  output = """
    result complete 4/4 matches 2 shown 2
    depot west complete tries 1 matches 1
    depot south complete tries 1 matches 1
    match 1 score 2 2024-05-03T09:00 S-1 south Black umbrella
    match 2 score 1 2024-05-02T08:00 W-1 west red brolly
    """

  expect_result(input, two_umbrellas, complete(output))
}

test "a depot isn't hidden because `show` cuts off its matches" with scenarios {
  input = "hide empty\ndepots west north south east\nneed umbrella/brolly\nwords black\nshow 1\n"
    + limit_lines()
  output = """
    result complete 4/4 matches 2 shown 1
    depot west complete tries 1 matches 1
    depot south complete tries 1 matches 1
    match 1 score 2 2024-05-03T09:00 S-1 south Black umbrella
    """

  expect_result(input, two_umbrellas, complete(output))
}

test "if every depot is hidden, the result line is the whole output" with scenarios {
  input = "depots north south\nwords hat\n{limit_lines()}hide empty"
  script = """
    reply north 0 answer
    reply south 0 answer
    item S-1 2024-04-30T23:59 hat
    item S-2 2024-05-02T10:00 scarf
    """

  expect_result(input, script, complete("result complete 2/2 matches 0 shown 0"))
}

test "an empty depot is hidden however many tries it took" with scenarios {
  input = "depots north south\nwords hat\nhide empty\n{limit_lines()}"
  script = """
    reply north 0 fail
    reply north 20 answer
    reply south 0 fail
    reply south 20 answer
    item S-1 2024-05-01T00:00 wool hat
    """

  output = """
    result complete 2/2 matches 1 shown 1
    depot south complete tries 2 matches 1
    match 1 score 1 2024-05-01T00:00 S-1 south wool hat
    """

  expect_result(input, script, complete(output))
}

test "a ruled-out word on some other thing doesn't stop a depot being hidden" with scenarios {
  input = "depots north south\nneed bag\nwithout torn\nhide empty\n{limit_lines()}"
  script = """
    reply north 0 answer
    item N-1 2024-05-02T10:00 torn hat
    reply south 0 answer
    item S-1 2024-05-02T10:00 torn bag
    item S-2 2024-05-04T10:00 blue bag
    """

  output = """
    result complete 2/2 matches 1 shown 1 excluded 1
    depot south complete tries 1 matches 1 excluded 1
    match 1 score 1 2024-05-04T10:00 S-2 south blue bag
    """

  expect_result(input, script, complete(output))
}

test "a depot with only excluded items isn't hidden" with scenarios {
  input = "depots north south\nneed bag\nwithout torn\nhide empty\n{limit_lines()}"
  script = """
    reply north 0 answer
    reply south 0 answer
    item S-1 2024-05-02T10:00 torn bag
    """

  output = """
    result complete 2/2 matches 0 shown 0 excluded 1
    depot south complete tries 1 matches 0 excluded 1
    """

  expect_result(input, script, complete(output))
}

test "a depot whose answer is missing isn't hidden" with scenarios {
  (cancel, stopped) = each(("", "deadline"), ("cancel 1200", "cancelled"))
  input = "depots a b c d e\nwords hat\nhide empty\n{limit_lines()}"
  script = """
    reply a 0 answer
    reply b 0 answer
    item broken
    reply c 0 fail
    reply c 0 fail
    reply d 0 fail
    reply d silent
    reply e silent
    {cancel}
    """

  output = """
    result partial 1/5 matches 0 shown 0
    depot b malformed tries 1 matches 0
    depot c failed tries 2 matches 0
    depot d timeout tries 2 matches 0
    depot e {stopped} tries 2 matches 0
    """

  expect_result(input, script, partial(output, ["incomplete 1/5", "bad record b 1"]))
}

test "`hide empty` is written exactly so, and at most once" with scenarios {
  (lines, number) = each(
    ("depots north\nwords hat\nhide\n", 3),
    ("depots north\nhide Empty\nwords hat\n", 2),
    ("hide empty\ndepots north\nwords hat\n\nhide empty\n", 5),
  )
  expect_result(
    "{lines}{limit_lines()}",
    "reply north 0 answer\n",
    refused("malformed claim line {number}"),
  )
}

test "a bad record is named by its place, and its text isn't printed" with scenarios {
  input = "depots north south\nwords hat\n{limit_lines()}"
  script = """
    reply north 0 answer
    item N-1 2024-05-02T10:00 red hat
    item N-2 2024-05-02T10:00 café mug
    item N-3 2024-05-02T10:00 wool hat
    reply south 0 answer
    item S-1 2024-05-02T10:00 hat
    """

  output = """
    result partial 1/2 matches 1 shown 1
    depot north malformed tries 1 matches 0
    depot south complete tries 1 matches 1
    match 1 score 1 2024-05-02T10:00 S-1 south hat
    """

  expect_result(input, script, partial(output, ["incomplete 1/2", "bad record north 2"]))
}

test "a repeated tag is a bad record, and only the first bad one is named" with scenarios {
  input = "depots north\nwords hat\n{limit_lines()}"
  script = """
    reply north 0 answer
    item A 2024-05-02T10:00 hat
    item a 2024-05-02T10:00 hat
    item A 2024-05-02T10:00 scarf
    item B yesterday hat
    """

  output = """
    result none 0/1 matches 0 shown 0
    depot north malformed tries 1 matches 0
    """

  expect_result(input, script, nothing(output, ["incomplete 0/1", "bad record north 3"]))
}

test "empty lines and other replies don't count toward a bad record's place" with scenarios {
  input = "depots north south\nwords hat\n{limit_lines()}"
  script = """
    reply south 0 answer
    item S-1 2024-05-02T10:00 scarf
    item S-2 2024-05-02T10:00 glove
    reply north 0 fail
    reply north 0 answer

    item N-1 2024-05-02T10:00 hat


    item{" "}
    item N-1 2024-05-02T10:00 hat
    """

  output = """
    result partial 1/2 matches 0 shown 0
    depot north malformed tries 2 matches 0
    depot south complete tries 1 matches 0
    """

  expect_result(input, script, partial(output, ["incomplete 1/2", "bad record north 2"]))
}

test "bad records are named in the claim's order" with scenarios {
  input = "depots west mid east\nneed hat/cap\nwithout torn\nhide empty\n{limit_lines()}"
  script = """
    reply east 0 answer
    item E-1 2023-02-29T10:00 hat
    reply mid 0 answer
    reply west 200 answer
    item W-1 2024-05-02T10:00 torn cap
    item W-2 2024-05-02T10:00 hat
    item W-3 2024-05-02T10:00 hat/cap
    """

  output = """
    result partial 1/3 matches 0 shown 0 excluded 0
    depot west malformed tries 1 matches 0 excluded 0
    depot east malformed tries 1 matches 0 excluded 0
    """

  expect_result(input, script, partial(output, [
    "incomplete 1/3", "bad record west 3", "bad record east 1",
  ]))
}

test "an answer that's late or wasn't asked for has no bad record" with scenarios {
  input = "depots late north\nwords hat\n{limit_lines(deadline: 2000, attempt: 300, tries: 1)}"
  script = """
    reply late 900 answer
    item bad
    reply other 0 answer
    item bad
    reply north 0 answer
    item N-1 2024-05-02T10:00
    """

  output = """
    result none 0/2 matches 0 shown 0
    depot late timeout tries 1 matches 0
    depot north malformed tries 1 matches 0
    """

  expect_result(input, script, nothing(output, ["incomplete 0/2", "bad record north 1"]))
}

test "a word that's in several terms scores for each, in any case" with scenarios {
  input = "depots a\nneed hat/CAP cap/beanie\nwords Cap/Hat red hat red/pink\nwithout Torn\n"
    + limit_lines()
  script = """
    reply a 0 answer
    item A 2024-05-02T10:00 cap CAP
    item B 2024-05-02T10:00 Hat beanie RED
    item C 2024-05-02T10:00 hat red
    item D 2024-05-02T10:00 cap tORN
    item E 2024-05-02T10:00 caps pink
    item F 2024-05-02T10:00 cap pink
    """

  output = """
    result complete 1/1 matches 3 shown 3 excluded 1
    depot a complete tries 1 matches 3 excluded 1
    match 1 score 5 2024-05-02T10:00 B a Hat beanie RED
    match 2 score 3 2024-05-02T10:00 F a cap pink
    match 3 score 2 2024-05-02T10:00 A a cap CAP
    """

  expect_result(input, script, complete(output))
}

test "each refusal has its message, and the first that applies is given" with scenarios {
  with_scenario("reply a 0 fail\nitem A-1 2024-05-02T10:00 hat\n", () => {
    expect run_command("") == refused("usage: one scenario path")
    expect run_command("s.txt s.txt", input: shortest_claim) == refused("usage: one scenario path")
    expect run_command("s.txt", input: shortest_claim.replace("2024-05-01T00", "2023-02-29T10"))
      == refused("malformed claim line 3")
    expect run_command("s.txt", input: shortest_claim.replace("since 2024-05-01T00:00\n", ""))
      == refused("missing since")
    expect run_command("absent.txt") == refused("missing depots")
    expect run_command("absent.txt", input: shortest_claim) == refused("unreadable scenario")
    expect run_command(".", input: shortest_claim) == refused("unreadable scenario")
    expect run_command("s.txt", input: shortest_claim) == refused("malformed scenario line 2")
  })
}

test "a conflict comes after a malformed or missing line, and before the scenario" with scenarios {
  input = "depots a\nwithout torn CAP Red\nwords red\nneed hat/cap\n{limit_lines()}"
  malformed = "depots a\nwithout hat\nwords hat\nneed a/a/a/a/a/a/a/a/a\n{limit_lines()}"
  with_scenario(each("not a scenario line\n", "reply a 0 answer\n"), () => {
    expect run_command("s.txt", input: input) == refused("conflicting word CAP")
    expect run_command("absent.txt", input: input) == refused("conflicting word CAP")
    expect run_command("s.txt", input: input.replace("tries 2\n", "")) == refused("missing tries")
    expect run_command("s.txt", input: malformed) == refused("malformed claim line 4")
  })
}

test "output that's lost doesn't pass for a result" with scenarios {
  with_scenario("reply a 100 answer", () => {
    process = start_command("s.txt", piped_input: shortest_claim)
    process.close_output()
    expect process.wait_for_exit(1s) == 4 and process.stderr().starts_with("output lost")
  })
}

test "a bad record is named even if the output is lost" with scenarios {
  with_scenario("reply a 100 answer\nitem broken", () => {
    process = start_command("s.txt", piped_input: shortest_claim)
    process.close_output()
    expect process.wait_for_exit(1s) == 4
    expect process.stderr().lines()[..] is [first, "bad record a 1"]
      and first.starts_with("output lost")
  })
}

test "`hide empty` keeps the depots with an excluded item or a missing answer" with scenarios {
  input = "depots a b c d e\nneed bag\nwithout torn\nhide empty\n"
    + limit_lines(deadline: 3000, attempt: 300, tries: 1)
  script = """
    reply a 0 answer
    item A-1 2024-05-02T10:00 torn hat
    reply b 0 answer
    item B-1 2024-05-02T10:00 torn bag
    reply c 0 fail
    reply d silent
    reply e 0 answer
    """

  output = """
    result partial 3/5 matches 0 shown 0 excluded 1
    depot b complete tries 1 matches 0 excluded 1
    depot c failed tries 1 matches 0 excluded 0
    depot d timeout tries 1 matches 0 excluded 0
    """

  expect_result(input, script, partial(output, ["incomplete 3/5"]))
}

test "the last call decides a depot's status, and a bad answer isn't retried" with scenarios {
  input = "depots a b c d\nwords hat\n{limit_lines(deadline: 3000, attempt: 300, tries: 2)}"
  script = """
    reply a 300 answer
    item A-1 2024-05-02T10:00 red hat
    reply a 0 answer
    item A-2 2024-05-02T10:00 blue hat
    reply b silent
    reply b 0 fail
    reply c 0 fail
    reply c silent
    reply d 0 answer
    item broken
    reply d 0 answer
    item D-1 2024-05-02T10:00 hat
    """

  output = """
    result partial 1/4 matches 1 shown 1
    depot a complete tries 2 matches 1
    depot b failed tries 2 matches 0
    depot c timeout tries 2 matches 0
    depot d malformed tries 1 matches 0
    match 1 score 1 2024-05-02T10:00 A-2 a blue hat
    """

  expect_result(input, script, partial(output, ["incomplete 1/4", "bad record d 1"]))
}

test "the deadline wins a tie with a reply and the cancellation" with scenarios {
  input = "depots a b\nwords hat\n{limit_lines(deadline: 400, attempt: 1000, tries: 2)}"
  script = """
    cancel 400
    reply a 400 answer
    item A-1 2024-05-02T10:00 hat
    """

  output = """
    result none 0/2 matches 0 shown 0
    depot a deadline tries 1 matches 0
    depot b deadline tries 1 matches 0
    """

  expect_result(input, script, nothing(output, ["incomplete 0/2"]))
}

test "every first call starts, even if the operator cancels at once" with scenarios {
  input = "depots a b\nwords hat\n{limit_lines(deadline: 60000, attempt: 60000, tries: 5)}"
  script = """
    reply a 5000 answer
    item A-1 2024-05-02T10:00 hat
    cancel 0
    """

  output = """
    result none 0/2 matches 0 shown 0
    depot a cancelled tries 1 matches 0
    depot b cancelled tries 1 matches 0
    """

  expect_result(input, script, nothing(output, ["incomplete 0/2"]))
}

test "matches of one score rank by time, however distant, and then by tag in ASCII order"
    with scenarios {
  input = "depots a\nwords hat\n{limit_lines(tries: 1, since: "0001-01-01T00:00")}"
  script = """
    reply a 0 answer
    item A 9999-12-31T23:59 hat
    item b 2000-02-29T08:05 hat
    item N-2 2000-02-29T08:05 hat
    item N-10 2000-02-29T08:05 hat
    item 7 2000-02-29T08:05 hat
    item z 0001-01-01T00:00 hat
    """

  output = """
    result complete 1/1 matches 6 shown 6
    depot a complete tries 1 matches 6
    match 1 score 1 0001-01-01T00:00 z a hat
    match 2 score 1 2000-02-29T08:05 7 a hat
    match 3 score 1 2000-02-29T08:05 N-10 a hat
    match 4 score 1 2000-02-29T08:05 N-2 a hat
    match 5 score 1 2000-02-29T08:05 b a hat
    match 6 score 1 9999-12-31T23:59 A a hat
    """

  expect_result(input, script, complete(output))
}

test "words that look alike are told apart in a long claim" with scenarios {
  input = "depots a b\nneed bag/rucksack/backpack/holdall/satchel/tote/case/pack\nwords black/navy/grey/charcoal/dark leather/suede/canvas/nylon zip/zipped hat\nwithout torn\n"
    + limit_lines(tries: 1)
  script = """
    reply a 0 answer
    item A-1 2024-05-02T08:00 big black hat
    item A-2 2024-05-02T09:00 blank hot BAG
    item A-3 2024-05-02T10:00 turn NAVY dark Canvas tote zipped
    item A-4 2024-05-02T11:00 TORN satchel
    reply b 0 answer
    item B-1 2024-05-02T07:00 Torn case
    item B-2 2024-05-02T12:00 Hat pack
    """

  output = """
    result complete 2/2 matches 3 shown 3 excluded 2
    depot a complete tries 1 matches 2 excluded 1
    depot b complete tries 1 matches 1 excluded 1
    match 1 score 4 2024-05-02T10:00 A-3 a turn NAVY dark Canvas tote zipped
    match 2 score 2 2024-05-02T12:00 B-2 b Hat pack
    match 3 score 1 2024-05-02T09:00 A-2 a blank hot BAG
    """

  expect_result(input, script, complete(output))
}

test "`item` needs its space, even after an empty record" with scenarios {
  input = "depots a\nwords hat\n{limit_lines(tries: 1)}"
  script = "cancel 900\nreply a 0 answer\n\nitem \nitem\ncancel 900\n"
  expect_result(input, script, refused("malformed scenario line 5"))
}

test "the argument is a path, even if it looks like an option" with scenarios {
  input = "depots a\nwords hat\n{limit_lines(tries: 1)}"
  script = "reply a 0 answer\nitem A-1 2024-05-02T10:00 hat"
  output = """
    result complete 1/1 matches 1 shown 1
    depot a complete tries 1 matches 1
    match 1 score 1 2024-05-02T10:00 A-1 a hat
    """

  scenarios.run(main, autostart: false, files: [("--help", script)], () => {
    expect run_command("--help", input: input) == complete(output)
  })
}

test "the whole output agrees with the model" (story: model.Story) with scenarios {
  with_scenario(story.scenario_text(), () => {
    sim.set_max_delay(0ms)
    started = Clock.monotonic()
    expected = story.expected()
    expect run_command("s.txt", input: story.claim_text()) == expected.result

    // P6: the program ends when the gather does.
    expect (Clock.monotonic() - started).ms() == expected.ends_at_ms
  })
}

test "`hide empty` only takes out the lines of empty depots (P8)" (story: model.Story)
    with scenarios {
  input = story.claim_text().replace("hide empty\n", "")
  with_scenario(story.scenario_text(), () => {
    sim.set_max_delay(0ms)
    plain = run_command("s.txt", input: input)
    kept = plain.stdout.lines().filter(line => not is_empty_depot_line(line))
    expect run_command("s.txt", input: "{input}hide empty")
      == CommandResult { ..plain, stdout: "{kept.join("\n")}\n" }
  })
}

fn is_empty_depot_line(line: Str) -> Bool {
  line.trim_suffix(" excluded 0").words().list()
    is ["depot", _, "complete", "tries", _, "matches", "0"]
}

test "the order in which calls end doesn't change the output (P5)" with scenarios {
  input = "depots c a b\nwords hat\n{limit_lines(deadline: 60000, attempt: 60000, tries: 2)}"
  script = """
    reply a {each(0, 100, 200)} answer
    item X 2024-05-02T10:00 hat a
    reply b {each(0, 100, 200)} fail
    reply b 0 answer
    item X 2024-05-02T10:00 hat b
    reply c {each(0, 100, 200)} answer
    item X 2024-05-02T10:00 hat c
    """

  output = """
    result complete 3/3 matches 3 shown 2
    depot c complete tries 1 matches 1
    depot a complete tries 1 matches 1
    depot b complete tries 2 matches 1
    match 1 score 1 2024-05-02T10:00 X a hat a
    match 2 score 1 2024-05-02T10:00 X b hat b
    """

  with_scenario(script, () => {
    result = simulate(only: [], () => run_command("s.txt", input: "{input}show 2"))
    expect result == complete(output)
  })
}
