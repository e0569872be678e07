// How a line is written: what's a comment, and how the rest splits into names.
import unicode
import ./mistakes { Mistake }
import ./naming { ends_like_a_cost, has_stray_dash, visible }

// Returns the line without the spaces around it, or none if it's blank or a comment.
pub fn content_of(line: [u8]) -> Str? {
  text = unicode.trim(line.utf8() else fail Mistake.not_utf8)

  // What follows a line break would be lost in a comment, or run into the name before it.
  if text.chars.any(c => c is '\u{a}'..='\u{d}' | '\u{85}' | '\u{2028}' | '\u{2029}') {
    fail Mistake.odd_line_ending
  }

  seen: Text = unicode.trim(visible(text))
  if seen.is_empty() or seen.starts_with("#") { none } else { text }
}

// A line that isn't UTF-8, or that has a break inside it, is neither.
pub fn is_blank_or_comment(line: [u8]) -> Bool {
  (content_of(line) is none) catch _ { false }
}

// Takes a link such as "Ash - Birch", a chain such as "Ash - Birch - Cedar", or a village that may
// have no link, as in "Dale -". A blank line has no names, and nor does one that starts with #.
pub fn names_on(line: [u8]) -> List<Text> {
  names_in(content_of(line) else return [], allows_lone_village: true)
}

pub fn names_in(text: Str, allows_lone_village: Bool) -> List<Text> {
  if text.chars.any(c => c == '#' or (c != '\t' and c.is_unsafe_to_print())) {
    fail Mistake.bad_character
  }

  var names = split_names(text)
  if names.size == 1 { fail Mistake.no_dash }
  if names.any(name => has_stray_dash(name)) { fail Mistake.stray_dash }
  if allows_lone_village and names is [_, ""] { names.truncate(1) }
  if names.has("") { fail Mistake.missing_name }
  if names.any(name => name.has(',') or name.has(';')) or has_tab_in_a_name(text) {
    fail Mistake.run_together
  }

  if names.any(name => ends_like_a_cost(name)) { fail Mistake.like_a_cost }
  names
}

// Splits the text at each dash that stands alone, so that a name can have spaces and hyphens.
// Whatever space was between a name's words, even a tab, becomes one plain space.
pub fn split_names(text: Str) -> List<Text> {
  visible_words(text).split_where(word => is_separator(word)).map(words => words.join(" "))
}

// The names from `split_names` have lost their tabs, so this goes back to the text. A tab is in a
// name if the nearest word on each side of it is part of one.
fn has_tab_in_a_name(text: Str) -> Bool {
  if not text.has('\t') { return false }

  var follows_a_name = false
  for stretch in text.split('\t') {
    words = visible_words(stretch)
    (some(first), some(last)) = (words.first(), words.last()) else continue
    if follows_a_name and not is_separator(first) { return true }
    follows_a_name = not is_separator(last)
  }

  false
}

fn visible_words(text: Str) -> List<Str> {
  unicode.words(text).filter(word => not visible(word).is_empty())
}

fn is_separator(word: Str) -> Bool { visible(word) is "-" | "–" | "—" }
