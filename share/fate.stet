// What has become of a flag. `tone` is the class that colors its badge.
pub table Fate | label: Str                   | tone: Literal {
  waiting      | "Waiting"                    | "primary"
  resting      | "Resting while it's retired" | "neutral"
  lapsed       | "Lapsed undecided"           | "neutral"
}
