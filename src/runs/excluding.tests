// What `without` rules out, and how that is counted (R4, R10).
import server/scenarios
import ./command { complete, expect_result, limit_lines, partial }

test "excluded items are counted apart, and use up none of `show`" with scenarios {
  input = "depots a b\nwithout CHILD torn\nneed coat/jacket\nwords red\nshow 2\n{limit_lines()}"
  script = """
    reply a 0 answer
    item A-1 2024-05-01T08:00 red Child coat torn
    item A-2 2024-05-02T08:00 red child hat
    item A-3 2024-04-30T08:00 red child coat
    item A-4 2024-05-03T08:00 red childs jacket
    reply b 0 answer
    item B-1 2024-05-01T09:00 torn jacket
    item B-2 2024-05-02T09:00 blue coat
    item B-3 2024-05-03T09:00 green coat
    item B-4 2024-05-04T09:00 child coat
    """

  output = """
    result complete 2/2 matches 3 shown 2 excluded 3
    depot a complete tries 1 matches 1 excluded 1
    depot b complete tries 1 matches 2 excluded 2
    match 1 score 2 2024-05-03T08:00 A-4 a red childs jacket
    match 2 score 1 2024-05-02T09:00 B-2 b blue coat
    """

  expect_result(input, script, complete(output))
}

test "only a complete depot has excluded items" with scenarios {
  input = "depots a b c d\nwords hat\nwithout wool\n{limit_lines()}"
  script = """
    reply a 0 fail
    reply a 0 answer
    item A-1 2024-05-02T10:00 wool hat
    item A-2 2024-05-02T10:00 wool scarf
    reply b 0 answer
    item B-1 2024-05-02T10:00 red hat
    item B-1 2024-05-02T11:00 wool hat
    reply c 0 answer
    item C-1 2024-05-02T10:00 wool hat
    item C-2 2024-05-02T10:00 hat/cap
    reply d 0 fail
    reply d 0 fail
    """

  output = """
    result partial 1/4 matches 0 shown 0 excluded 1
    depot a complete tries 2 matches 0 excluded 1
    depot b malformed tries 1 matches 0 excluded 0
    depot c malformed tries 1 matches 0 excluded 0
    depot d failed tries 2 matches 0 excluded 0
    """

  expect_result(input, script, partial(output, [
    "incomplete 1/4", "bad record b 2", "bad record c 2",
  ]))
}

test "`without` shows its counts even if it excludes nothing" with scenarios {
  input = "depots a\nwords a/b/c/d/e/f/g/hat\nwithout wool\n{limit_lines()}"
  script = """
    reply a 0 answer
    item A-1 2024-05-02T10:00 red hat
    """

  output = """
    result complete 1/1 matches 1 shown 1 excluded 0
    depot a complete tries 1 matches 1 excluded 0
    match 1 score 1 2024-05-02T10:00 A-1 a red hat
    """

  expect_result(input, script, complete(output))
}
