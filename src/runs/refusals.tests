// What is refused before any search, and with which message.
import server/scenarios { run_command }
import /src/main
import ./command { complete, expect_result, limit_lines, refused, shortest_claim, with_scenario }

test "each refusal has its message, and the first that applies is given" with scenarios {
  with_scenario("reply a 0 fail\nitem A-1 2024-05-02T10:00 hat\n", () => {
    expect run_command("") == refused("usage: one scenario path")
    expect run_command("s.txt s.txt", input: shortest_claim) == refused("usage: one scenario path")
    expect run_command("s.txt", input: shortest_claim.replace("2024-05-01T00", "2023-02-29T10"))
      == refused("malformed claim line 3")
    expect run_command("s.txt", input: shortest_claim.replace("since 2024-05-01T00:00\n", ""))
      == refused("missing since")
    expect run_command("absent.txt") == refused("missing depots")
    expect run_command("absent.txt", input: shortest_claim) == refused("unreadable scenario")
    expect run_command(".", input: shortest_claim) == refused("unreadable scenario")
    expect run_command("s.txt", input: shortest_claim) == refused("malformed scenario line 2")
  })
}

test "a conflict comes after a malformed or missing line, and before the scenario" with scenarios {
  input = "depots a\nwithout torn CAP Red\nwords red\nneed hat/cap\n{limit_lines()}"
  malformed = "depots a\nwithout hat\nwords hat\nneed a/a/a/a/a/a/a/a/a\n{limit_lines()}"
  with_scenario(each("not a scenario line\n", "reply a 0 answer\n"), () => {
    expect run_command("s.txt", input: input) == refused("conflicting word CAP")
    expect run_command("absent.txt", input: input) == refused("conflicting word CAP")
    expect run_command("s.txt", input: input.replace("tries 2\n", "")) == refused("missing tries")
    expect run_command("s.txt", input: malformed) == refused("malformed claim line 4")
  })
}

test "`hide empty` is written exactly so, and at most once" with scenarios {
  (lines, number) = each(
    ("depots north\nwords hat\nhide\n", 3),
    ("depots north\nhide Empty\nwords hat\n", 2),
    ("hide empty\ndepots north\nwords hat\n\nhide empty\n", 5),
  )
  expect_result(
    "{lines}{limit_lines()}",
    "reply north 0 answer\n",
    refused("malformed claim line {number}"),
  )
}

test "`item` needs its space, even after an empty record" with scenarios {
  input = "depots a\nwords hat\n{limit_lines(tries: 1)}"
  script = "cancel 900\nreply a 0 answer\n\nitem \nitem\ncancel 900\n"
  expect_result(input, script, refused("malformed scenario line 5"))
}

test "the argument is a path, even if it looks like an option" with scenarios {
  input = "depots a\nwords hat\n{limit_lines(tries: 1)}"
  script = "reply a 0 answer\nitem A-1 2024-05-02T10:00 hat"
  output = """
    result complete 1/1 matches 1 shown 1
    depot a complete tries 1 matches 1
    match 1 score 1 2024-05-02T10:00 A-1 a hat
    """

  scenarios.run(main.main, autostart: false, files: [("--help", script)], () => {
    expect run_command("--help", input: input) == complete(output)
  })
}
