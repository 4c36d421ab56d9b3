// What a path in HR's sheet is. "Acme / Tech / Web" names the teams from the top down.
import unicode
import ./chart { max_levels }

pub type TeamPath {
  pub readonly text: Text,  // as it was written, for quoting in a fault

  // These go down to the last level that isn't blank, but no further than `max_levels`.
  pub readonly names: List<Text>,
  pub readonly is_too_deep: Bool,
}

// A formula that joins a spreadsheet's level columns leaves blank levels at the end.
pub fn TeamPath.new(written: Str) -> TeamPath {
  text = unicode.trim(written)
  plain = with_plain_spaces(text)
  var levels = levels_of(plain)
  while levels.last() == "" { _ = levels.pop() }
  names = levels[..min(levels.size, max_levels)].map(name => Text(name))
  TeamPath { text, names, is_too_deep: levels.size > max_levels }
}

pub fn TeamPath.is_blank(self) -> Bool { @names.is_empty() }

const hard_spaces: [Str] = ["\u{a0}", "\u{2007}", "\u{202f}"]

// A hard space beside a slash counts as a space.
fn with_plain_spaces(path: Str) -> Text {
  var plain = Text(path)
  for space in hard_spaces {
    if path.contains(space) {
      plain = plain.replace("{space}/", " /").replace("/{space}", "/ ")
    }
  }

  plain
}

// Only a slash that stands alone divides a path, so "UI/UX" is one name.
fn levels_of(path: Str) -> List<Str> {
  var levels = List<Str>(), start = 0, searched = 0
  while path[searched..].find('/') is some(offset) {
    slash = searched + offset
    searched = slash + 1
    if stands_alone(path, slash) {
      levels.push(unicode.trim(path[start..slash]))
      start = slash + 1
    }
  }

  levels.push(unicode.trim(path[start..]))
  levels
}

fn stands_alone(path: Str, slash: Int) -> Bool {
  (slash == 0 or path[slash - 1] == ' ') and (slash + 1 == path.size or path[slash + 1] == ' ')
}
