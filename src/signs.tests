import ./helpers { at, batch }

// A sign whose driver has acknowledged this picture.
fn showing(picture: Batch, fill_to: Int = 1) -> Sign {
  var sign = Sign.new(Layout { fill_to }, at(0))
  sign.driver_started(picture)
  _ = sign.deliver_all()
  sign
}

fn Sign.deliver_all(edit self) -> List<Text> {
  var sent = List<Text>()
  while @send() is some(message) {
    sent.push(helpers.words(message))
    @acknowledge(at(20))
  }

  sent
}

test "a sign gets one message at a time, and shows only what it has acknowledged" {
  var sign = showing(batch("a open", 1))
  sign.hear(batch("a open 2", 2))
  expect sign.send() == batch("a open 2", 2)
  sign.hear(batch("a open 3", 3))
  expect sign.send() is none and sign.display == helpers.display("a open")
  expect sign.behind_since() == at(2)

  sign.acknowledge(at(20))
  expect sign.display == helpers.display("a open 2") and sign.behind_since() == at(3)
  expect sign.deliver_all() == ["a open 3"] and sign.behind_since() is none
}

test "a sign that looks right is behind while it's owed a closure" {
  var sign = showing(batch("a open", 1))
  sign.hear(batch("a closed", 2))
  sign.hear(batch("a open", 3))
  expect sign.wrong_lifts(batch("a open", 3)).is_empty()
  expect sign.condition(batch("a open", 3)) == :behind and sign.owed_closures().keys() == ["a"]
  expect sign.deliver_all() == ["a closed", "a open"]
}

test "a restarted driver is loading until it has acknowledged the whole picture" {
  picture = batch("a open 5; b closed; c hold", 1)
  var sign = showing(picture)
  expect sign.condition(picture) == :up_to_date

  sign.driver_stopped(at(10))
  expect sign.condition(picture) == :down and sign.wrong_lifts(picture) == picture
  expect sign.send() is none

  sign.driver_started(picture)
  expect helpers.words(sign.send() else Map()) == "a open 5; b closed; c hold"
  expect sign.condition(picture) == :loading and sign.behind_since() == at(10)
  sign.acknowledge(at(20))
  expect sign.condition(picture) == :up_to_date
}

test "a closure outlasts a driver that never acknowledged it, and what came with it doesn't" {
  var sign = showing(batch("a open; b hold", 1))
  sign.hear(batch("a closed; b open", 2))
  _ = sign.send()
  sign.driver_stopped(at(3))
  sign.hear(batch("a open 4; b closed", 4))
  expect sign.behind_since() == at(2)

  sign.driver_started(batch("a open 4; b closed", 4))
  expect sign.deliver_all() == ["a closed; b closed", "a open 4; b closed"]
}

test "a new closure doesn't wait behind a picture whose closures the driver already has" {
  var sign = showing(batch("a open; b open; c open; d open 5", 1))
  sign.driver_stopped(at(2))
  sign.hear(batch("a closed; b closed", 2))
  sign.hear(batch("a open", 3))

  var picture = batch("c open; d open 5", 1)
  batches.merge(edit picture, batch("b closed", 2))
  batches.merge(edit picture, batch("a open", 3))
  sign.driver_started(picture)
  expect helpers.words(sign.send() else Map()) == "a closed; b closed"

  sign.hear(batch("b open; c closed", 4))
  sign.acknowledge(at(20))
  expect sign.deliver_all() == ["a open; b open; c closed; d open 5"]
}

test "a closure that's only repeated doesn't count as behind, or as owed to the next driver" {
  var sign = showing(batch("a open; b open", 1))
  sign.hear(batch("b hold", 2))
  sign.hear(batch("a closed", 3))
  sign.hear(batch("a open; b closed", 4))
  _ = sign.send()
  expect sign.behind_since() == at(2)
  sign.acknowledge(at(20))
  expect helpers.words(sign.send() else Map()) == "a open; b closed"
  expect sign.behind_since() == at(4) and sign.owed_closures().is_empty()

  sign.driver_stopped(at(5))
  sign.hear(batch("a open 1; b open 2", 6))
  sign.driver_started(batch("a open 1; b open 2", 6))
  expect sign.deliver_all() == ["a open 1; b open 2"]
}

test "a repeat takes up room in a message" {
  var sign = showing(batch("a open 5; b open 5; c open 5; d open 5", 1), 2)
  for index, line in ["a hold", "b open 20; c hold", "c open 5", "d open 6"] {
    sign.hear(batch(line, index + 2))
  }

  expect sign.deliver_all() == ["a hold; d open 6", "b open 20; c open 5"]
}

test "sharing a message ties nothing together" {
  var sign = showing(batch("a open 5; b open 5; c open 5", 1), 2)
  sign.hear(batch("a open 6", 2))
  sign.hear(batch("b open 6", 3))
  expect helpers.words(sign.send() else Map()) == "a open 6; b open 6"

  for index, line in ["a hold", "b open 7", "c open 20"] { sign.hear(batch(line, index + 4)) }
  sign.acknowledge(at(20))
  expect sign.deliver_all() == ["a hold; c open 20", "b open 7"]
}

// The picture after these lines, which the sign hears as lines 2 and up.
fn Sign.hear_all(edit self, take picture: Batch, lines: [Str]) -> Batch {
  for index, line in lines {
    @hear(batch(line, index + 2))
    batches.merge(edit picture, batch(line, index + 2))
  }

  picture
}

test "a repaint leaves the sign behind, but with nothing wrong or owed" {
  picture = batch("a open 5; b closed", 1)
  var sign = showing(picture)
  expect helpers.words(sign.repaint(picture, at(10))) == "a open 5; b closed"
  expect sign.condition(picture) == :behind and sign.behind_since() == at(10)
  expect sign.wrong_lifts(picture).is_empty() and sign.owed_closures().is_empty()
  expect not sign.can_be_repainted()

  sign.acknowledge(at(20))
  expect sign.condition(picture) == :up_to_date and sign.behind_since() is none
}

test "a repaint carries what was waiting, and is as old as the oldest change that matters" {
  first = batch("a open 5; b open 5; c open 5; d open 5", 1)
  var sign = showing(first)
  picture = sign.hear_all(first, ["a hold", "a open 5", "b open 7", "c closed"])
  expect helpers.words(sign.repaint(picture, at(10))) == "a open 5; b open 7; c closed; d open 5"
  expect sign.behind_since() == at(4) and sign.owed_closures().keys() == ["c"]

  sign.acknowledge(at(20))
  expect sign.deliver_all().is_empty() and sign.condition(picture) == :up_to_date
}

test "a repaint waits for a closure that's over, but not for the reopening" {
  first = batch("a open 5; b open 5", 1)
  var sign = showing(first)
  _ = sign.hear_all(first, ["a closed", "a open 6"])
  expect not sign.can_be_repainted() and helpers.words(sign.send() else Map()) == "a closed"
  sign.acknowledge(at(20))
  expect sign.can_be_repainted()
}

test "a closure outlasts a failed repaint, unless that only repeated it" {
  first = batch("a open; b closed", 1)
  var sign = showing(first)
  picture = sign.hear_all(first, ["a closed"])
  _ = sign.repaint(picture, at(3))
  sign.driver_stopped(at(4))
  sign.hear(batch("a open 1; b open 2", 5))
  sign.driver_started(batch("a open 1; b open 2", 5))
  expect sign.deliver_all() == ["a closed", "a open 1; b open 2"]
}

// A sign whose driver has failed on this picture, and has been replaced.
fn failing(picture: Batch, fill_to: Int = 1) -> Sign {
  var sign = Sign.new(Layout { fill_to }, at(0))
  sign.driver_started(picture)
  _ = sign.send()
  sign.driver_stopped(at(1))
  sign.driver_started(picture)
  sign
}

test "a failing picture waits for each new closure, which is neither tied to it nor filled" {
  first = batch("a open 5; b open 5; c closed", 1)
  var sign = failing(first, 9)
  expect helpers.words(sign.send() else Map()) == "c closed"
  _ = sign.hear_all(first, ["a closed; b open 9", "d open"])
  sign.acknowledge(at(20))
  expect not sign.can_be_repainted()
  expect sign.deliver_all() == ["a closed", "a closed; b open 9; c closed; d open"]
  expect not sign.has_failed_picture
}

test "a failing picture that comes to have only closures is acknowledged with the last of them" {
  var sign = failing(batch("a open; b closed", 1))
  _ = sign.send()
  sign.hear(batch("a closed", 2))
  sign.acknowledge(at(20))
  expect sign.has_failed_picture
  expect sign.deliver_all() == ["a closed"] and not sign.has_failed_picture
}

test "an ordinary message isn't a whole picture, even if it's a driver's first and has every lift" {
  var sign = showing(Map())
  picture = sign.hear_all(Map(), ["a open; b closed"])
  _ = sign.send()
  sign.driver_stopped(at(3))
  sign.driver_started(picture)
  expect sign.deliver_all() == ["a open; b closed"]
}

test "the picture behind a closure that's over is a whole picture, and that closure isn't" {
  (acknowledged, expected) = each((0, "a closed"), (1, "a open 2; b open"))
  var sign = showing(batch("a open; b open", 1))
  picture = sign.hear_all(batch("a open; b open", 1), ["a closed", "a open 2"])
  sign.driver_stopped(at(4))
  sign.driver_started(picture)
  for _ in 0..acknowledged {
    _ = sign.send()
    sign.acknowledge(at(5))
  }

  expect helpers.words(sign.send() else Map()) == expected
  sign.driver_stopped(at(6))
  expect sign.has_failed_picture == (acknowledged == 1)
}

test "once every lift has closed, reopenings are the picture only if they belong together" {
  (reopenings, is_picture) = each(("a open; b open", true), ("a open\nb open", false))
  var sign = failing(batch("a open; b open", 1))
  _ = sign.hear_all(Map(), ["a closed; b closed"] + reopenings.lines())
  expect helpers.words(sign.send() else Map()) == "a closed; b closed"
  sign.acknowledge(at(20))
  expect sign.has_failed_picture == is_picture
}
