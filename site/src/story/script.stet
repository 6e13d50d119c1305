// The form in which the story's prose is written.
import ./beliefs { Belief }
import ./memories { Memory }
import ./names { Name }

pub type Ground = always | holding(Memory) | believing(Belief) | knowing(Name)

// The robot says `text` while the ground is there, and `otherwise` once it isn't.
pub data Line { ground: Ground, text: Literal, otherwise: Literal }

pub fn line(text: Literal) -> Line { Line { ground: :always, text, otherwise: "" } }

pub fn given(ground: Ground, text: Literal, otherwise: Literal = "") -> Line {
  Line { ground, text, otherwise }
}
