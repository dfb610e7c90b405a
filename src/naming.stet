// Names, of needs and of people, go by how they read on the page.
import calls
import unicode

// A page draws a run of spaces as one, and some characters not at all.
pub fn as_read(name: Str) -> Text {
  visible = unicode.split_where(name, unicode.is_default_ignorable).join("")
  unicode.name_key(unicode.words(visible).join(" "))
}

pub fn check_is_visible(name: Str) {
  if as_read(name) == "" {
    fail calls.invalid("Enter a name that people can see.", field: "name")
  }
}
