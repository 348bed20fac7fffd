import exec { FakeExec, FakeStreams, Script, ScriptStep, Scripts }
import ./helpers { batch }

with Exec, Scripts = FakeExec.new(), Net = FakeStreams.new()

// A driver that says it's ready, and then takes these steps.
fn ready_driver(steps: List<ScriptStep>) -> Driver {
  Exec.register("sh", Script { steps: [ScriptStep.stdout("ready\n")] + steps })
  :ok(_, log_pipe) = Exec.pipe() else panic("the fake can make a pipe")
  sign = SignConfig { name: "base", command: "./paint", timeout_seconds: 5s }
  var driver = Driver.start(sign, log_pipe.id())
  driver.wait_until_ready()
  driver
}

test "messages are numbered, and begin with their closures" {
  var driver = ready_driver([
    :read_until("\n"),
    :sleep(4s),
    :stdout("ok 1\n"),
    :read_until("\n"),
    :sleep(4s),
    :stdout("ok 2\r\n"),
    :read_to_end,
  ])

  driver.deliver(batch("b open 5; a hold; c closed", 1))
  driver.deliver(batch("a open", 2))
  expect driver.dismiss() is :exited(0)
  expect Exec.calls == [["sh", "-c", "./paint"]] and Exec.signals.is_empty()
  expect Exec.stdin_of(0) == "1 c closed; b open 5; a hold\n2 a open\n"
}

test "only the message's own number acknowledges it" {
  answer = each("ok", "ok 2", "ok 11", "error")
  var driver = ready_driver([:read_until("\n"), :stdout("{answer}\n"), :read_to_end])
  expect driver.deliver(batch("a open", 1)) fails Failure.wrong_answer(said) and said == answer
}

test "a driver may be too slow, quit in mid-answer or never end its line" {
  var slow = ready_driver([:sleep(6s), :stdout("ok 1\n")])
  expect slow.deliver(batch("a open", 1)) fails :too_slow(_)

  var quitter = ready_driver([:read_until("\n"), :stdout("ok 1")])
  expect quitter.deliver(batch("a open", 1)) fails :quit

  var babbler = ready_driver([:read_until("\n"), :stdout("x".repeat(5000)), :read_to_end])
  expect babbler.deliver(batch("a open", 1)) fails :wrong_answer(_)
}

test "an idle driver is watched" {
  var driver = ready_driver([:sleep(1h), :stdout("hello\n"), :sleep(1h)])
  expect tasks.limit_waits(1m, () => driver.watch()) is none
  expect driver.watch() is some(:wrong_answer("hello"))
  expect driver.watch() is some(:quit)
}
