import sim
import tasks

fn elapsed_ms(started: MonotonicTime) -> Int { (Clock.monotonic() - started).ms() }

test "each call plays the depot's next reply, after its delay" {
  sim.set_max_delay(0ms)
  script = scenario.parse("reply a 100 fail\nreply a 20 answer\nitem x\ncancel 300")
  with Script = script, Outside = Player {} {
    started = Clock.monotonic()
    expect Outside.search("a") is :failed and elapsed_ms(started) == 100
    expect Outside.search("a") is :answered(items) and items.size == 1 and items[0] == "x"
    expect elapsed_ms(started) == 120
    expect Outside.wait_for_cancel() is :cancelled_at(moment) and moment - started == 420ms
    expect elapsed_ms(started) == 420
  }
}

test "every wait ends as soon as its caller gives up" {
  sim.set_max_delay(0ms)
  text = each("", "reply a silent", "reply a 99 answer\ncancel 99", "reply a 99 fail")
  with Script = scenario.parse(text), Outside = Player {} {
    started = Clock.monotonic()
    expect tasks.limit_waits(10ms, () => Outside.search("a")) is :timed_out
    expect tasks.limit_waits(10ms, () => Outside.wait_for_cancel()) is :timed_out
    expect elapsed_ms(started) == 20
  }
}
