// What makes two questions the same, within a survey or between surveys.
import unicode

// Compare questions by this, and never by their text. It ignores case, and spaces at either end.
pub fn key(statement: Str) -> Text { unicode.name_key(statement) }
