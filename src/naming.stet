// The rules for a village's name: what it can be, and when two are the same.
import unicode

// Nothing in the name suggests that it was meant as more than a village's name.
pub spec fn is_just_a_name(name: Str) -> Bool {
  not has_stray_dash(name)
    and not name.has(',')
    and not name.has(';')
    and not ends_like_a_cost(name)
}

// A word that begins or ends with a dash is likely a link that was mistyped, as in "Birch -Cedar".
// Taking it for part of a name would merge two villages.
pub fn has_stray_dash(name: Str) -> Bool {
  unicode.words(visible(name)).any(word => {
    ["-", "–", "—", "−"].any(dash => word.starts_with(dash) or word.ends_with(dash))
  })
}

// A route that's pasted into a map, as in "Glen - Tor: 900", would add a village called "Tor: 900".
pub fn ends_like_a_cost(name: Str) -> Bool {
  seen = visible(name)
  digits = unicode.trim(seen.cut_last(':').1 else return false)
  not digits.is_empty() and digits.bytes.all(byte => byte.is_digit())
}

pub spec fn is_same_name(one: Str, other: Str) -> Bool { key_of(one) == key_of(other) }

// Capitals and invisible characters don't matter, and nor does how an accent was typed.
pub fn key_of(name: Str) -> Text { unicode.name_key(visible(name)) }

// Leaves out what doesn't show, such as a zero-width space or a byte-order mark. A name is still
// stored with them, since a joiner can change how the letters beside it are drawn.
pub fn visible(text: Str) -> Text {
  var seen = ""
  for c in text.chars {
    if not unicode.is_default_ignorable(c) { seen.push_char(c) }
  }

  seen
}
