test "a relative source follows the index's folder, and neither is tidied" {
  expect listed_names("step.pvtu", ["b.vtu", "a.vtu", "b.vtu"]) == ["b.vtu", "a.vtu", "b.vtu"]
  expect listed_names("run/step.pvtu", ["../a.vtu", "./b.vtu", " c"])
    == ["run/../a.vtu", "run/./b.vtu", "run/ c"]
  expect listed_names("./é/.//step.pvtu", ["parts/a.vtu"]) == ["./é/.//parts/a.vtu"]
  expect listed_names("/step.pvtu", ["a.vtu"]) == ["/a.vtu"]
}

test "an absolute source is used as it is" {
  expect listed_names(each("step.pvtu", "run/step.pvtu", "/run/step.pvtu"), ["/data/../a.vtu"])
    == ["/data/../a.vtu"]
}

test "an index has to list something, and every source has to name something" {
  expect listed_names("run/step.pvtu", []) fails BadIndex { reason: "it lists no pieces" }
  expect listed_names("run/step.pvtu", ["a.vtu", ""]) fails BadIndex {
    reason: "the Source of its piece 1 is missing or empty",
  }
}

test "only a final .pvtu gives a name for the output" {
  expect output_name("run/step.pvtu") == "run/step.vtu"
  expect output_name("a.pvtu/0.5.pvtu.pvtu") == "a.pvtu/0.5.pvtu.vtu"
  expect output_name("run/.pvtu") == "run/.vtu"
  expect output_name(each("step.xml", "step.PVTU", "steppvtu", "step.pvtu.bak", "a.pvtu/b")) is none
}
