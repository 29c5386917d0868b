// What a proposal says.
import json { Json }
import unicode
import ./group { Name }

pub type Title = Text
  where not unicode.trim(it).is_empty() and it.char_count() <= 200, "must have 1 to 200 characters"

pub type Sections = Map<Name, Text> where 1 <= it.size <= 50, "must name 1 to 50 parts"

// The title and `text` are for every affected group. `parts` names each affected part, with
// anything that concerns only that part. The limit on a request's body bounds the texts.
pub data Wording is Json { title: Title, text: Text, parts: Sections }

pub fn Wording.part_names(self) -> Set<Text> { Set.of(@parts.map((name, _) => name)) }
