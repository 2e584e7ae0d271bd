// Which records match, what they score and how they rank (R3 to R5).
import server/scenarios
import ./command { complete, expect_result, limit_lines }

test "a term finds an item by any of its names" with scenarios {
  input =
    "depots north\nwords umbrella/brolly/umbrellas grey/silver SILVER/Grey/grey\n" + limit_lines()
  script = """
    reply north 0 answer
    item N-1 2024-05-02T08:00 umbrella brolly umbrellas
    item N-2 2024-05-02T09:00 Silver BROLLY
    item N-3 2024-05-02T10:00 grey silver coat
    item N-4 2024-05-02T11:00 red brollies
    """

  output = """
    result complete 1/1 matches 3 shown 3
    depot north complete tries 1 matches 3
    match 1 score 2 2024-05-02T09:00 N-2 north Silver BROLLY
    match 2 score 1 2024-05-02T08:00 N-1 north umbrella brolly umbrellas
    match 3 score 1 2024-05-02T10:00 N-3 north grey silver coat
    """

  expect_result(input, script, complete(output))
}

test "an item has to have every needed term, and both lines score" with scenarios {
  input =
    "depots north south\nwords black rucksack Rucksack/BAG\nneed bag/rucksack\n" + limit_lines()
  script = """
    reply north 0 answer
    item N-1 2024-05-01T00:00 blue bag
    item N-2 2024-05-02T09:00 black phone
    item N-3 2024-04-30T23:59 black rucksack
    item N-4 2024-05-03T09:00 black rucksack
    reply south 50 answer
    item S-1 2024-05-02T10:00 green rucksack
    item S-2 2024-05-02T08:00 Black Bag
    """

  output = """
    result complete 2/2 matches 4 shown 4
    depot north complete tries 1 matches 2
    depot south complete tries 1 matches 2
    match 1 score 3 2024-05-03T09:00 N-4 north black rucksack
    match 2 score 2 2024-05-02T08:00 S-2 south Black Bag
    match 3 score 2 2024-05-02T10:00 S-1 south green rucksack
    match 4 score 1 2024-05-01T00:00 N-1 north blue bag
    """

  expect_result(input, script, complete(output))
}

test "with `need`, `words` may be left out" with scenarios {
  input = "need keys/key fob\ndepots a\n{limit_lines()}"
  script = """
    reply a 0 answer
    item A-1 2024-05-02T08:00 keys
    item A-2 2024-05-02T09:00 fob
    item A-3 2024-05-02T10:00 car Key with FOB
    """

  output = """
    result complete 1/1 matches 1 shown 1
    depot a complete tries 1 matches 1
    match 1 score 2 2024-05-02T10:00 A-3 a car Key with FOB
    """

  expect_result(input, script, complete(output))
}

test "a word that's in several terms scores for each, in any case" with scenarios {
  input = "depots a\nneed hat/CAP cap/beanie\nwords Cap/Hat red hat red/pink\nwithout Torn\n"
    + limit_lines()
  script = """
    reply a 0 answer
    item A 2024-05-02T10:00 cap CAP
    item B 2024-05-02T10:00 Hat beanie RED
    item C 2024-05-02T10:00 hat red
    item D 2024-05-02T10:00 cap tORN
    item E 2024-05-02T10:00 caps pink
    item F 2024-05-02T10:00 cap pink
    """

  output = """
    result complete 1/1 matches 3 shown 3 excluded 1
    depot a complete tries 1 matches 3 excluded 1
    match 1 score 5 2024-05-02T10:00 B a Hat beanie RED
    match 2 score 3 2024-05-02T10:00 F a cap pink
    match 3 score 2 2024-05-02T10:00 A a cap CAP
    """

  expect_result(input, script, complete(output))
}

test "words that look alike are told apart in a long claim" with scenarios {
  input = "depots a b\nneed bag/rucksack/backpack/holdall/satchel/tote/case/pack\nwords black/navy/grey/charcoal/dark leather/suede/canvas/nylon zip/zipped hat\nwithout torn\n"
    + limit_lines(tries: 1)
  script = """
    reply a 0 answer
    item A-1 2024-05-02T08:00 big black hat
    item A-2 2024-05-02T09:00 blank hot BAG
    item A-3 2024-05-02T10:00 turn NAVY dark Canvas tote zipped
    item A-4 2024-05-02T11:00 TORN satchel
    reply b 0 answer
    item B-1 2024-05-02T07:00 Torn case
    item B-2 2024-05-02T12:00 Hat pack
    """

  output = """
    result complete 2/2 matches 3 shown 3 excluded 2
    depot a complete tries 1 matches 2 excluded 1
    depot b complete tries 1 matches 1 excluded 1
    match 1 score 4 2024-05-02T10:00 A-3 a turn NAVY dark Canvas tote zipped
    match 2 score 2 2024-05-02T12:00 B-2 b Hat pack
    match 3 score 1 2024-05-02T09:00 A-2 a blank hot BAG
    """

  expect_result(input, script, complete(output))
}

test "matches rank by score, time and tag" with scenarios {
  input = "depots north south\nwords black umbrella BLACK\n"
    + limit_lines(deadline: 1500, attempt: 1000, tries: 1)
  script = """
    reply north 300 answer
    item N-2 2024-05-02T10:00 Black umbrella
    item N-1 2024-05-02T10:00 umbrella black
    item N-3 2024-05-01T00:00 black glove
    item N-4 2024-04-30T23:59 black umbrella
    reply south 0 answer
    item S-1 2024-05-01T08:00 black umbrella
    """

  output = """
    result complete 2/2 matches 4 shown 4
    depot north complete tries 1 matches 3
    depot south complete tries 1 matches 1
    match 1 score 2 2024-05-01T08:00 S-1 south black umbrella
    match 2 score 2 2024-05-02T10:00 N-1 north umbrella black
    match 3 score 2 2024-05-02T10:00 N-2 north Black umbrella
    match 4 score 1 2024-05-01T00:00 N-3 north black glove
    """

  expect_result(input, script, complete(output))
}

test "matches of one score rank by time, however distant, and then by tag in ASCII order"
    with scenarios {
  input = "depots a\nwords hat\n{limit_lines(tries: 1, since: "0001-01-01T00:00")}"
  script = """
    reply a 0 answer
    item A 9999-12-31T23:59 hat
    item b 2000-02-29T08:05 hat
    item N-2 2000-02-29T08:05 hat
    item N-10 2000-02-29T08:05 hat
    item 7 2000-02-29T08:05 hat
    item z 0001-01-01T00:00 hat
    """

  output = """
    result complete 1/1 matches 6 shown 6
    depot a complete tries 1 matches 6
    match 1 score 1 0001-01-01T00:00 z a hat
    match 2 score 1 2000-02-29T08:05 7 a hat
    match 3 score 1 2000-02-29T08:05 N-10 a hat
    match 4 score 1 2000-02-29T08:05 N-2 a hat
    match 5 score 1 2000-02-29T08:05 b a hat
    match 6 score 1 9999-12-31T23:59 A a hat
    """

  expect_result(input, script, complete(output))
}

test "show cuts the list, and one tag may come from two depots" with scenarios {
  input = "show 2\ndepots b a\nwords hat\n"
    + limit_lines(deadline: 1500, attempt: 1000, tries: 1, since: "2024-02-29T10:00")
  script = """
    reply a 0 answer
    item X-1 2024-02-29T10:00 hat hat
    reply b 300 answer
    item X-1 2024-02-29T10:00 HAT
    item X-0 2024-03-01T10:00 hat
    """

  output = """
    result complete 2/2 matches 3 shown 2
    depot b complete tries 1 matches 2
    depot a complete tries 1 matches 1
    match 1 score 1 2024-02-29T10:00 X-1 a hat hat
    match 2 score 1 2024-02-29T10:00 X-1 b HAT
    """

  expect_result(input, script, complete(output))
}
