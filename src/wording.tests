import ./samples { wording_of }

fn is_substantive(was: Str, now: Str) -> Bool {
  wording = wording_of(["labs"])
  Wording { ..wording, text: was }.change_to(Wording { ..wording, text: now }).is_general
}

test "only spacing isn't substantive" {
  expect not is_substantive("Give 10 mg.", " Give\t10\r\n\r\nmg.\n")
  expect is_substantive("Give 10 mg.", each("Give 1 0 mg.", "Give 10 Mg.", "Give 1.0 mg.", ""))
}

test "adding or removing a part is substantive, even if its section is empty" {
  (one, two) = (wording_of(["labs"]), wording_of(["labs", "billing"]))
  var blank = copy two
  blank.parts["billing"] = ""
  billing = Change { is_general: false, parts: Set.of(["billing"]) }
  expect one.change_to(blank) == billing and blank.change_to(one) == billing
  expect two.change_to(blank) == billing
  expect two.change_to(wording_of(["billing", "labs"])).parts.is_empty()
}
