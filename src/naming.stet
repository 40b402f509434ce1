// When two names count as the same, whether they're parts' or people's.
import unicode

// A page shows a run of spaces as one, and some characters not at all.
pub fn as_read(name: Str) -> Text {
  visible = unicode.split_where(name, unicode.is_default_ignorable).join("")
  unicode.name_key(unicode.words(visible).join(" "))
}
