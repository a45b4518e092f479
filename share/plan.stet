// The part of a paper that its leader decides. A form shows the message that follows each `where`.

pub type Name = Text
  where not it.is_blank() and it.char_count() <= 80, "Enter a name of up to 80 characters."

pub type Instructions = Text
  where it.char_count() <= 1_000, "Keep the instructions to 1,000 characters."

// What's printed at the top of the paper.
pub data Heading { course: Name, sitting: Name, instructions: Instructions = "" }

pub data Plan { heading: Heading }
