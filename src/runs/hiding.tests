// Which lines `hide empty` leaves out (R11, P8).
import sim
import server/scenarios { CommandResult, run_command }
import /src/model
import ./command { complete, expect_result, limit_lines, partial, with_scenario }

const two_umbrellas = """
  reply north 0 answer
  item N-1 2024-05-02T10:00 black phone
  reply south 0 answer
  item S-1 2024-05-03T09:00 Black umbrella
  reply east 0 answer
  reply west 0 answer
  item W-1 2024-05-02T08:00 red brolly
  """

test "`hide empty` leaves out the depots that have nothing, and still counts them" with scenarios {
  input =
    "depots west north south east\nneed umbrella/brolly\nwords black\nhide empty\n" + limit_lines()
  output = """
    result complete 4/4 matches 2 shown 2
    depot west complete tries 1 matches 1
    depot south complete tries 1 matches 1
    match 1 score 2 2024-05-03T09:00 S-1 south Black umbrella
    match 2 score 1 2024-05-02T08:00 W-1 west red brolly
    """

  expect_result(input, two_umbrellas, complete(output))
}

test "a depot isn't hidden because `show` cuts off its matches" with scenarios {
  input = "hide empty\ndepots west north south east\nneed umbrella/brolly\nwords black\nshow 1\n"
    + limit_lines()
  output = """
    result complete 4/4 matches 2 shown 1
    depot west complete tries 1 matches 1
    depot south complete tries 1 matches 1
    match 1 score 2 2024-05-03T09:00 S-1 south Black umbrella
    """

  expect_result(input, two_umbrellas, complete(output))
}

test "if every depot is hidden, the result line is the whole output" with scenarios {
  input = "depots north south\nwords hat\n{limit_lines()}hide empty"
  script = """
    reply north 0 answer
    reply south 0 answer
    item S-1 2024-04-30T23:59 hat
    item S-2 2024-05-02T10:00 scarf
    """

  expect_result(input, script, complete("result complete 2/2 matches 0 shown 0"))
}

test "an empty depot is hidden however many tries it took" with scenarios {
  input = "depots north south\nwords hat\nhide empty\n{limit_lines()}"
  script = """
    reply north 0 fail
    reply north 20 answer
    reply south 0 fail
    reply south 20 answer
    item S-1 2024-05-01T00:00 wool hat
    """

  output = """
    result complete 2/2 matches 1 shown 1
    depot south complete tries 2 matches 1
    match 1 score 1 2024-05-01T00:00 S-1 south wool hat
    """

  expect_result(input, script, complete(output))
}

test "a ruled-out word on some other thing doesn't stop a depot being hidden" with scenarios {
  input = "depots north south\nneed bag\nwithout torn\nhide empty\n{limit_lines()}"
  script = """
    reply north 0 answer
    item N-1 2024-05-02T10:00 torn hat
    reply south 0 answer
    item S-1 2024-05-02T10:00 torn bag
    item S-2 2024-05-04T10:00 blue bag
    """

  output = """
    result complete 2/2 matches 1 shown 1 excluded 1
    depot south complete tries 1 matches 1 excluded 1
    match 1 score 1 2024-05-04T10:00 S-2 south blue bag
    """

  expect_result(input, script, complete(output))
}

test "a depot with only excluded items isn't hidden" with scenarios {
  input = "depots north south\nneed bag\nwithout torn\nhide empty\n{limit_lines()}"
  script = """
    reply north 0 answer
    reply south 0 answer
    item S-1 2024-05-02T10:00 torn bag
    """

  output = """
    result complete 2/2 matches 0 shown 0 excluded 1
    depot south complete tries 1 matches 0 excluded 1
    """

  expect_result(input, script, complete(output))
}

test "a depot whose answer is missing isn't hidden" with scenarios {
  (cancel, stopped) = each(("", "deadline"), ("cancel 1200", "cancelled"))
  input = "depots a b c d e\nwords hat\nhide empty\n{limit_lines()}"
  script = """
    reply a 0 answer
    reply b 0 answer
    item broken
    reply c 0 fail
    reply c 0 fail
    reply d 0 fail
    reply d silent
    reply e silent
    {cancel}
    """

  output = """
    result partial 1/5 matches 0 shown 0
    depot b malformed tries 1 matches 0
    depot c failed tries 2 matches 0
    depot d timeout tries 2 matches 0
    depot e {stopped} tries 2 matches 0
    """

  expect_result(input, script, partial(output, ["incomplete 1/5", "bad record b 1"]))
}

test "`hide empty` keeps the depots with an excluded item or a missing answer" with scenarios {
  input = "depots a b c d e\nneed bag\nwithout torn\nhide empty\n"
    + limit_lines(deadline: 3000, attempt: 300, tries: 1)
  script = """
    reply a 0 answer
    item A-1 2024-05-02T10:00 torn hat
    reply b 0 answer
    item B-1 2024-05-02T10:00 torn bag
    reply c 0 fail
    reply d silent
    reply e 0 answer
    """

  output = """
    result partial 3/5 matches 0 shown 0 excluded 1
    depot b complete tries 1 matches 0 excluded 1
    depot c failed tries 1 matches 0 excluded 0
    depot d timeout tries 1 matches 0 excluded 0
    """

  expect_result(input, script, partial(output, ["incomplete 3/5"]))
}

test "`hide empty` only takes out the lines of empty depots (P8)" (story: model.Story)
    with scenarios {
  input = story.claim_text().replace("hide empty\n", "")
  with_scenario(story.scenario_text(), () => {
    sim.set_max_delay(0ms)
    plain = run_command("s.txt", input: input)
    kept = plain.stdout.lines().filter(line => not is_empty_depot_line(line))
    expect run_command("s.txt", input: "{input}hide empty")
      == CommandResult { ..plain, stdout: "{kept.join("\n")}\n" }
  })
}

fn is_empty_depot_line(line: Str) -> Bool {
  line.trim_suffix(" excluded 0").words().list()
    is ["depot", _, "complete", "tries", _, "matches", "0"]
}
