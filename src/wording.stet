// What a proposal says.
import json { Json }
import unicode
import ./group { Name }

pub type Title = Text
  where not unicode.trim(it).is_empty() and it.char_count() <= 200, "must have 1 to 200 characters"

pub type Sections = Map<Name, Text> where 1 <= it.size <= 20, "must name 1 to 20 parts"

// The title and `text` are for every affected group. `parts` names each affected part, with
// anything that concerns only that part. The limit on a request's body bounds the texts.
pub data Wording is Json { title: Title, text: Text, parts: Sections }

pub fn Wording.part_names(self) -> Set<Text> {
  claim every name: Text { result.has(name) == @parts.has(name) }

  var names = Set<Text>()
  for name, _ in @parts { names.add(name) }

  names
}

// What an edit changes in substance. `parts` has those that it adds, removes or rewords.
pub data Change { is_general: Bool, parts: Set<Text> }

pub fn Wording.change_to(self, new: Wording) -> Change {
  claim result.is_general
    == (not looks_the_same(@title, new.title) or not looks_the_same(@text, new.text))
  claim every name: Text {
    result.parts.has(name) == match (@parts.get(name), new.parts.get(name)) {
      (some(was), some(text)) => not looks_the_same(was, text)
      (none, none) => false
      else => true
    }
  }

  parts = @part_names().union(new.part_names()).filter(name => {
    not (@parts.get(name) is some(was)
      and new.parts.get(name) is some(text)
      and looks_the_same(was, text))
  })

  Change {
    is_general: not looks_the_same(@title, new.title) or not looks_the_same(@text, new.text),
    parts,
  }
}

// Only blanks at the end of a line or of the text are ignored. A comma or a capital letter can
// change a dose, and spacing can change what code does or which column a number is in.
fn looks_the_same(a: Str, b: Str) -> Bool { trimmed_lines(a) == trimmed_lines(b) }

fn trimmed_lines(text: Str) -> List<Str> { text.trim_end().lines().map(line => line.trim_end()) }
