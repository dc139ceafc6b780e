// How a person is shown to others. A form shows the message that follows each `where`.

pub type Name = Text
  where not it.is_blank() and it.char_count() <= 100, "Enter a name of up to 100 characters."

pub type Phone = Text where it.char_count() <= 30, "Keep the number to 30 characters."

pub data Contact { name: Name, phone: Phone = "" }

// For a provider to read. `director` is none while the funeral needs one.
pub fn whom_to_phone(director: Contact?) -> Str {
  if director is none { "the funeral home" } else { "the director" }
}
