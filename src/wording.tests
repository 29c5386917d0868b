import ./samples { wording_of }

fn is_substantive(was: Str, now: Str) -> Bool {
  wording = wording_of(["labs"])
  Wording { ..wording, text: was }.change_to(Wording { ..wording, text: now }).is_general
}

test "only blanks at the end of a line aren't substantive" {
  expect not is_substantive("Give 10 mg.\nWait.", "Give 10 mg. \t\r\nWait.\r\n\r\n")
  expect is_substantive("Give 10 mg.", " Give\t10\r\n\r\nmg.\n")
  expect is_substantive("Give 10 mg.", each("Give 1 0 mg.", "Give 10 Mg.", "Give 1.0 mg.", ""))
}

test "adding or removing a part is substantive, even if its section is empty" {
  (one, two) = (wording_of(["labs"]), wording_of(["labs", "billing"]))
  var blank = copy two
  blank.parts["billing"] = ""
  billing = Change { is_general: false, parts: Set.of(["billing"]) }
  expect one.change_to(blank) == billing and blank.change_to(one) == billing
  expect two.change_to(blank) == billing
  expect two.change_to(wording_of(["billing", "labs"])).parts.is_empty()
}

table Stroke   | mark: Str {
  letter       | "a"
  space        | " "
  tab          | "\t"
  line_break   | "\n"
  return_break | "\r\n"
}

// The line of each letter, and all that's before it on that line.
fn places(strokes: [Stroke]) -> List<(Int, Text)> {
  var found = List<(Int, Text)>(), line = 0, before = ""
  for stroke in strokes {
    if stroke is :letter { found.push((line, before)) }
    before += stroke.mark
    if stroke is :line_break | :return_break {
      line += 1
      before = ""
    }
  }

  found
}

test "an edit is substantive just when it adds, removes or moves something that can be seen" (
  head: List<Stroke>,
  was: Stroke?,
  now: Stroke?,
  tail: List<Stroke>,
) {
  (before, after) = (between(head, was, tail), between(head, now, tail))
  expect is_substantive(before.map(it => it.mark).join(""), after.map(it => it.mark).join(""))
    == (places(before) != places(after))
}

fn between(head: List<Stroke>, middle: Stroke?, tail: List<Stroke>) -> List<Stroke> {
  if middle is some(stroke) { head + [stroke] + tail } else { head + tail }
}
