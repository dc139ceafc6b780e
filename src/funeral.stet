// All that's saved about one funeral.
import ../share/contact { Name }

pub data Funeral { name: Name, director_id: Text }
