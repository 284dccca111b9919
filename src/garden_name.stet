// The name that a garden is opened and saved by.

pub type Name = Text
  where 1 <= it.size <= 20 and it.bytes.all(c => c is 'a'..='z' | '0'..='9'),
    "must be 1 to 20 of a-z and 0-9"

pub const default_name: Name = "home"
