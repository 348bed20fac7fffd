import ./feed
import ./helpers { at }
import ./layouts { Layout }

fn Resort.read(edit self, line: Str, time: Int) { _ = @hear(feed.parse_line("{line}\n"), at(time)) }

fn Resort.catch_up(edit self, sign: Size) {
  while @send(sign, at(0)) is not none { @acknowledge(sign, at(0)) }
}

test "a report with nothing wrong is short" {
  var resort = Resort.new([Layout {}], at(0))
  resort.driver_started(0)
  expect report(resort, ["base"], at(5)) == """
    feed: 0 lines

    SIGN  STATE       BEHIND  WRONG  FAILURES
    base  up to date       -      0         0

    """
}

test "a report says how far behind each sign is, and what it has wrong" {
  var resort = Resort.new(List.filled(4, Layout {}), at(0))
  resort.read("ridge open 5; gondola open", 1)
  for sign in 0..4 {
    resort.driver_started(sign)
    resort.catch_up(sign)
  }

  resort.read("ridge wait 9", 10)
  resort.read("gondola closed", 11)
  resort.read("gondola open", 12)
  resort.read("", 13)
  _ = resort.reject_last_line()
  resort.catch_up(0)
  resort.catch_up(2)
  resort.driver_stopped(2, at(17))
  resort.driver_stopped(3, at(18))
  resort.driver_started(3)

  expect report(resort, ["base", "summit", "cafe", "bus"], at(20)) == """
    feed: 5 lines (1 ignored), the latest 7.0s ago

    SIGN    STATE        BEHIND  WRONG  FAILURES
    base    up to date        -      0         0
    summit  behind        10.0s      1         0
    cafe    driver down    3.0s      2         1
    bus     loading       10.0s      2         1

    SIGN    LIFT     SHOWS    SHOULD SHOW
    summit  gondola  open     closed, then open
    summit  ridge    open 5   open 9
    cafe    gondola  unknown  open
    cafe    ridge    unknown  open 9
    bus     gondola  unknown  closed, then open
    bus     ridge    unknown  open 9

    """
}

test "a lift isn't listed because a message repeats its closure" {
  var resort = Resort.new([Layout {}], at(0))
  for time, line in ["a closed", "a open", "b closed"] { resort.read(line, time) }
  resort.driver_started(0)
  expect helpers.words(resort.send(0, at(3)) else Map()) == "a closed; b closed"
  resort.acknowledge(0, at(3))
  if each(false, true) { _ = resort.send(0, at(3)) }

  expect report(resort, ["base"], at(5)) == """
    feed: 3 lines, the latest 3.0s ago

    SIGN  STATE   BEHIND  WRONG  FAILURES
    base  behind    5.0s      1         0

    SIGN  LIFT  SHOWS   SHOULD SHOW
    base  a     closed  open

    """
}

test "a listed lift with no state has a row, but doesn't count as wrong or behind" {
  var resort = Resort.new(List.filled(3, Layout { lifts: Set.of(["c", "b", "a"]) }), at(0))
  resort.read("b open 5; z closed", 1)
  for sign in 0..2 {
    resort.driver_started(sign)
    resort.catch_up(sign)
  }

  resort.read("b wait 6; c wait 3", 2)
  resort.catch_up(0)
  expect report(resort, ["base", "summit", "cafe"], at(5)) == """
    feed: 2 lines, the latest 3.0s ago

    SIGN    STATE        BEHIND  WRONG  FAILURES
    base    incomplete        -      0         0
    summit  behind         3.0s      1         0
    cafe    driver down    5.0s      1         0

    SIGN    LIFT  SHOWS    SHOULD SHOW
    base    a     unknown  not reported
    base    c     unknown  not reported
    summit  a     unknown  not reported
    summit  b     open 5   open 6
    summit  c     unknown  not reported
    cafe    a     unknown  not reported
    cafe    b     unknown  open 6
    cafe    c     unknown  not reported

    """
}
