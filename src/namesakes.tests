import tasks

fn list_slowly(spellings: List<Text>) -> List<Text> {
  _ = tasks.sleep(1s)
  spellings
}

test "a slow listing is used for a while, along with the zones that were asked about" {
  var namesakes = Namesakes.new()
  expect namesakes.find("a", () => list_slowly(["A", "a", "b", "a..b"])) == ["A"]
  expect namesakes.find("C", () => list_slowly(["c."])) == []
  expect namesakes.find("c", () => list_slowly(["c."])) == ["C"]

  _ = tasks.sleep(1s * reuse)
  expect namesakes.find("c", () => list_slowly(["c."])) == ["c."]
}
