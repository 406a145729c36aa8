// A couple, and the people who belong to it.
import ./hours { Hours }

pub type Role = partner | relative

// Only partners have hours, since only they have frames.
pub data Person { name: Text, hours: Hours? }

pub fn Person.role(self) -> Role {
  if @hours is none { :relative } else { :partner }
}

// People are keyed by their member id.
pub data Couple { people: Map<Text, Person> }
