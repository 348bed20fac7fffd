import system { FakeDisk }

with Fs, Disk, FileInfo, FileControl = FakeDisk.new()

fn load_signs(signs: Str) -> Config {
  Fs.files["signs.json"] = copy "\{\"signs\": [{signs}]}".bytes
  load("signs.json")
}

fn refusal(signs: Str) -> Text {
  _ = load_signs(signs) catch e { return "{e}" }
  "accepted"
}

test "each sign may have its own time limit" {
  config =
    load_signs(`{"name":"a","command":"x"}, {"name":"b","command":"y","timeout_seconds":1.5}`)
  expect config.signs.map(sign => sign.timeout_seconds) == [30s, 1.5s]
}

test "mistakes are refused" {
  expect refusal("").contains("at least one sign")
  expect refusal(`{"name":"a","command":"x"}, {"name":"a","command":"y"}`).contains("same name")
  expect refusal(`{"name":"a b","command":"x"}`).contains("one word")
  expect refusal(`{"name":"a","command":" "}`).contains("blank")
  expect refusal(`{"name":"a","command":"x","timeout_seconds":0}`).contains("above 0")
  expect refusal(`{"name":"a","command":"x","timeout":5}`).contains("timeout")
}

test "a sign may list its lifts" {
  config = load_signs(`{"name":"a","command":"x","lifts":["b","B"]}, {"name":"b","command":"y"}`)
  expect config.signs[0].layout().lifts == Set.of(["b", "B"])
  expect config.signs[1].layout().lifts is none
  expect load_signs(`{"name":"a","command":"x","lifts":null}`).signs[0].layout().lifts is none
}

test "a sign may ask for repaints" {
  config =
    load_signs(`{"name":"a","command":"x","repaint_seconds":0.5}, {"name":"b","command":"y"}`)
  expect config.signs[0].layout().repaint_after == 500ms
  expect config.signs[1].layout().repaint_after is none
}
