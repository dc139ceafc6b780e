// All that's saved about one funeral.

pub type Name = Text
  where not it.is_blank() and it.char_count() <= 100, "Enter a name of up to 100 characters."

pub data Funeral { name: Name, director_id: Text }
