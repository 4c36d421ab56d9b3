// The organization chart, as plain values.

pub type TeamName = Text
  where not it.is_blank() and it.char_count() <= 60, "Enter a name of up to 60 characters."

// Only the team at the top has no parent.
pub data Team { name: TeamName, parent: Text? }
