// Retries, the deadline and the cancellation (R6 to R9).
import server/scenarios
import ./command { complete, expect_result, limit_lines, nothing, partial }

test "failures are retried, and a bad record spoils its depot" with scenarios {
  input = "depots a b c d\nwords hat\n{limit_lines(deadline: 1500, attempt: 500, tries: 2)}"
  script = """
    reply a 100 fail
    reply a 0 answer
    item A-1 2024-05-02T10:00 red hat
    reply b 0 fail
    reply b 0 fail
    reply c silent
    reply d 0 answer
    item D-1 2024-05-02T10:00 red hat
    item broken
    """

  output = """
    result partial 1/4 matches 1 shown 1
    depot a complete tries 2 matches 1
    depot b failed tries 2 matches 0
    depot c timeout tries 2 matches 0
    depot d malformed tries 1 matches 0
    match 1 score 1 2024-05-02T10:00 A-1 a red hat
    """

  expect_result(input, script, partial(output, ["incomplete 1/4", "bad record d 2"]))
}

test "the last call decides a depot's status, and a bad answer isn't retried" with scenarios {
  input = "depots a b c d\nwords hat\n{limit_lines(deadline: 3000, attempt: 300, tries: 2)}"
  script = """
    reply a 300 answer
    item A-1 2024-05-02T10:00 red hat
    reply a 0 answer
    item A-2 2024-05-02T10:00 blue hat
    reply b silent
    reply b 0 fail
    reply c 0 fail
    reply c silent
    reply d 0 answer
    item broken
    reply d 0 answer
    item D-1 2024-05-02T10:00 hat
    """

  output = """
    result partial 1/4 matches 1 shown 1
    depot a complete tries 2 matches 1
    depot b failed tries 2 matches 0
    depot c timeout tries 2 matches 0
    depot d malformed tries 1 matches 0
    match 1 score 1 2024-05-02T10:00 A-2 a blue hat
    """

  expect_result(input, script, partial(output, ["incomplete 1/4", "bad record d 1"]))
}

test "a retry after a long wait keeps its answer" with scenarios {
  input = "depots a\nwords hat\n{limit_lines(deadline: 4500, attempt: 60000, tries: 2)}"
  script = """
    reply a 4000 fail
    reply a 0 answer
    item A 2024-05-02T10:00 hat
    """

  output = """
    result complete 1/1 matches 1 shown 1
    depot a complete tries 2 matches 1
    match 1 score 1 2024-05-02T10:00 A a hat
    """

  expect_result(input, script, complete(output))
}

test "an empty scenario is silent" with scenarios {
  input = "depots a\nwords hat\n{limit_lines(deadline: 300, attempt: 1000, tries: 2)}"
  script = ""

  output = """
    result none 0/1 matches 0 shown 0
    depot a deadline tries 1 matches 0
    """

  expect_result(input, script, nothing(output, ["incomplete 0/1"]))
}

test "equal limits give deadline" with scenarios {
  input = "depots a b\nwords hat\n{limit_lines(deadline: 600, attempt: 600, tries: 3)}"
  script = """
    reply a 100 answer
    reply b silent
    """

  output = """
    result partial 1/2 matches 0 shown 0
    depot a complete tries 1 matches 0
    depot b deadline tries 1 matches 0
    """

  expect_result(input, script, partial(output, ["incomplete 1/2"]))
}

test "the deadline wins a tie with a reply and the cancellation" with scenarios {
  input = "depots a b\nwords hat\n{limit_lines(deadline: 400, attempt: 1000, tries: 2)}"
  script = """
    cancel 400
    reply a 400 answer
    item A-1 2024-05-02T10:00 hat
    """

  output = """
    result none 0/2 matches 0 shown 0
    depot a deadline tries 1 matches 0
    depot b deadline tries 1 matches 0
    """

  expect_result(input, script, nothing(output, ["incomplete 0/2"]))
}

test "a cancellation keeps what has finished" with scenarios {
  input = "depots b a\nwords hat\n{limit_lines(deadline: 2000, attempt: 1500, tries: 1)}"
  script = """
    cancel 400
    reply a 0 answer
    item A-1 2024-05-02T10:00 hat
    reply b 1000 answer
    item B-1 2024-05-02T09:00 hat
    """

  output = """
    result partial 1/2 matches 1 shown 1
    depot b cancelled tries 1 matches 0
    depot a complete tries 1 matches 1
    match 1 score 1 2024-05-02T10:00 A-1 a hat
    """

  expect_result(input, script, partial(output, ["incomplete 1/2"]))
}

test "every first call starts, even if the operator cancels at once" with scenarios {
  input = "depots a b\nwords hat\n{limit_lines(deadline: 60000, attempt: 60000, tries: 5)}"
  script = """
    reply a 5000 answer
    item A-1 2024-05-02T10:00 hat
    cancel 0
    """

  output = """
    result none 0/2 matches 0 shown 0
    depot a cancelled tries 1 matches 0
    depot b cancelled tries 1 matches 0
    """

  expect_result(input, script, nothing(output, ["incomplete 0/2"]))
}
