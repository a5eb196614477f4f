// The network as the duty scientist lists it. A form shows the message that follows each `where`.
// These rows go to the page whole, and a duty scientist may set every field.
import json { Json }

pub type Name = Text
  where not it.is_blank() and it.char_count() <= 40, "Enter a name of up to 40 characters."

pub type Requirement = Int where 0 <= it <= 99, "Enter a number from 0 to 99."

// `required` is how many of its sensors have to be connected.
pub data Volcano { name: Name, required: Requirement }

pub Volcano is Json

// Each map is by id.
pub data Network { volcanoes: Map<Text, Volcano> = Map() }
