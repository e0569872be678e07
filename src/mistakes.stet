// The reasons for which a map, or a line of one, is refused.
import ./masks { max_links, max_villages }

const stray_dash_message = "a link needs one dash with a space on each side, and no other word can "
  + "begin or end with a dash"

const run_together_message =
  "a name can't contain a comma, semicolon or tab, so give each link its own line"

const like_a_cost_message =
  "a name can't end in a colon and a number, which looks like a route's cost"

pub table Mistake   | message: Text {
  not_utf8          | "the line isn't UTF-8 text"
  odd_line_ending   | "a line has to end in LF or CR LF"
  bad_character     | "a name can't contain # or a control character"
  no_dash           | "write a link as Ash - Birch, with a space on each side of the dash"
  stray_dash        | stray_dash_message
  missing_name      | "a link needs a village on each side of the dash"
  run_together      | run_together_message
  like_a_cost       | like_a_cost_message
  link_to_itself    | "a link can't join a village to itself"
  too_many_villages | "a map can have at most {max_villages} villages"
  too_many_links    | "a map can have at most {max_links} links"
  too_few_villages  | "a map needs at least two villages"
}

Mistake is Shown {
  fn text(self) -> Text { @message }
}
