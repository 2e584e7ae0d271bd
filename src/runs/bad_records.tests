// The `bad record` lines on standard error (R12, P9).
import server/scenarios { start_command }
import ./command { expect_result, limit_lines, nothing, partial, shortest_claim, with_scenario }

test "a bad record is named by its place, and its text isn't printed" with scenarios {
  input = "depots north south\nwords hat\n{limit_lines()}"
  script = """
    reply north 0 answer
    item N-1 2024-05-02T10:00 red hat
    item N-2 2024-05-02T10:00 café mug
    item N-3 2024-05-02T10:00 wool hat
    reply south 0 answer
    item S-1 2024-05-02T10:00 hat
    """

  output = """
    result partial 1/2 matches 1 shown 1
    depot north malformed tries 1 matches 0
    depot south complete tries 1 matches 1
    match 1 score 1 2024-05-02T10:00 S-1 south hat
    """

  expect_result(input, script, partial(output, ["incomplete 1/2", "bad record north 2"]))
}

test "a repeated tag is a bad record, and only the first bad one is named" with scenarios {
  input = "depots north\nwords hat\n{limit_lines()}"
  script = """
    reply north 0 answer
    item A 2024-05-02T10:00 hat
    item a 2024-05-02T10:00 hat
    item A 2024-05-02T10:00 scarf
    item B yesterday hat
    """

  output = """
    result none 0/1 matches 0 shown 0
    depot north malformed tries 1 matches 0
    """

  expect_result(input, script, nothing(output, ["incomplete 0/1", "bad record north 3"]))
}

test "empty lines and other replies don't count toward a bad record's place" with scenarios {
  input = "depots north south\nwords hat\n{limit_lines()}"
  script = """
    reply south 0 answer
    item S-1 2024-05-02T10:00 scarf
    item S-2 2024-05-02T10:00 glove
    reply north 0 fail
    reply north 0 answer

    item N-1 2024-05-02T10:00 hat


    item{" "}
    item N-1 2024-05-02T10:00 hat
    """

  output = """
    result partial 1/2 matches 0 shown 0
    depot north malformed tries 2 matches 0
    depot south complete tries 1 matches 0
    """

  expect_result(input, script, partial(output, ["incomplete 1/2", "bad record north 2"]))
}

test "bad records are named in the claim's order" with scenarios {
  input = "depots west mid east\nneed hat/cap\nwithout torn\nhide empty\n{limit_lines()}"
  script = """
    reply east 0 answer
    item E-1 2023-02-29T10:00 hat
    reply mid 0 answer
    reply west 200 answer
    item W-1 2024-05-02T10:00 torn cap
    item W-2 2024-05-02T10:00 hat
    item W-3 2024-05-02T10:00 hat/cap
    """

  output = """
    result partial 1/3 matches 0 shown 0 excluded 0
    depot west malformed tries 1 matches 0 excluded 0
    depot east malformed tries 1 matches 0 excluded 0
    """

  expect_result(input, script, partial(output, [
    "incomplete 1/3", "bad record west 3", "bad record east 1",
  ]))
}

test "an answer that's late or wasn't asked for has no bad record" with scenarios {
  input = "depots late north\nwords hat\n{limit_lines(deadline: 2000, attempt: 300, tries: 1)}"
  script = """
    reply late 900 answer
    item bad
    reply other 0 answer
    item bad
    reply north 0 answer
    item N-1 2024-05-02T10:00
    """

  output = """
    result none 0/2 matches 0 shown 0
    depot late timeout tries 1 matches 0
    depot north malformed tries 1 matches 0
    """

  expect_result(input, script, nothing(output, ["incomplete 0/2", "bad record north 1"]))
}

test "a bad record is named even if the output is lost" with scenarios {
  with_scenario("reply a 100 answer\nitem broken", () => {
    process = start_command("s.txt", piped_input: shortest_claim)
    process.close_output()
    expect process.wait_for_exit(1s) == 4
    expect process.stderr().lines()[..] is [first, "bad record a 1"]
      and first.starts_with("output lost")
  })
}
