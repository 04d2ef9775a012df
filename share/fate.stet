// What a senior decides about a flag.
pub type Verdict = dismissed | upheld

// What has become of a flag. `tone` is the class that colors its badge.
pub table Fate | label: Str                   | tone: Literal {
  waiting      | "Waiting"                    | "primary"
  resting      | "Resting while it's retired" | "neutral"
  lapsed       | "Lapsed undecided"           | "neutral"
  dismissed    | "Dismissed"                  | "neutral"
  standing     | "Upheld"                     | "warning"
  lifted       | "Warning lifted"             | "neutral"
  ended        | "Ended by a later version"   | "neutral"
}
