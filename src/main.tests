// What holds of a run as a whole. src/runs has the cases for each subject.
import sim
import server/scenarios { run_command, start_command }
import ./model
import ./runs/command { complete, limit_lines, shortest_claim, with_scenario }

test "the whole output agrees with the model" (story: model.Story) with scenarios {
  with_scenario(story.scenario_text(), () => {
    sim.set_max_delay(0ms)
    started = Clock.monotonic()
    expected = story.expected()
    expect run_command("s.txt", input: story.claim_text()) == expected.result

    // P6: the program ends when the gather does.
    expect (Clock.monotonic() - started).ms() == expected.ends_at_ms
  })
}

test "the order in which calls end doesn't change the output (P5)" with scenarios {
  input = "depots c a b\nwords hat\n{limit_lines(deadline: 60000, attempt: 60000, tries: 2)}"
  script = """
    reply a {each(0, 100, 200)} answer
    item X 2024-05-02T10:00 hat a
    reply b {each(0, 100, 200)} fail
    reply b 0 answer
    item X 2024-05-02T10:00 hat b
    reply c {each(0, 100, 200)} answer
    item X 2024-05-02T10:00 hat c
    """

  output = """
    result complete 3/3 matches 3 shown 2
    depot c complete tries 1 matches 1
    depot a complete tries 1 matches 1
    depot b complete tries 2 matches 1
    match 1 score 1 2024-05-02T10:00 X a hat a
    match 2 score 1 2024-05-02T10:00 X b hat b
    """

  with_scenario(script, () => {
    result = simulate(only: [], () => run_command("s.txt", input: "{input}show 2"))
    expect result == complete(output)
  })
}

test "output that's lost doesn't pass for a result" with scenarios {
  with_scenario("reply a 100 answer", () => {
    process = start_command("s.txt", piped_input: shortest_claim)
    process.close_output()
    expect process.wait_for_exit(1s) == 4 and process.stderr().starts_with("output lost")
  })
}
