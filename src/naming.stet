// Names, of trips, needs and people, go by how they read on the page.
import calls
import unicode

// A page draws a run of spaces as one, a blank Braille cell as a space, and some characters not at
// all.
pub fn as_read(name: Str) -> Text {
  visible = unicode.split_where(name, unicode.is_default_ignorable).join("")
  unicode.name_key(unicode.words(visible.replace("\u{2800}", " ")).join(" "))
}

// Whether anything may be given this as a new name.
pub fn is_fit(name: Str) -> Bool {
  claim if result { as_read(name) != "" }
  claim if result {
    every c in name.chars {
      c is not '\u{202a}'..='\u{202e}' | '\u{2066}'..='\u{2069}'
        and (c is not '\u{0}'..='\u{1f}' | '\u{7f}'..='\u{9f}' or c.is_space())
    }
  }

  as_read(name) != "" and not name.chars.any(is_control)
}

fn is_control(c: Char) -> Bool {
  match c {
    // These set the direction of the text that follows, even past the end of a name.
    '\u{202a}'..='\u{202e}' | '\u{2066}'..='\u{2069}' => true
    '\u{0}'..='\u{1f}' | '\u{7f}'..='\u{9f}' => not c.is_space()
    else => false
  }
}

pub fn check_is_fit(name: Str) {
  if is_fit(name) { return }
  reason = if name.chars.any(is_control) {
    "That name has a hidden control character, which could garble the text around it. Type it again."
  } else {
    "Enter a name that people can see."
  }

  fail calls.invalid(reason, field: "name")
}
