// What a routine is waiting for. `tone` is the class that colors its badge.
pub table Stage | label: Str       | tone: Literal {
  writing       | "Being written"  | "neutral"
  needs_tester  | "Needs a tester" | "primary"
  in_trial      | "In a trial"     | "primary"
  to_confirm    | "To confirm"     | "primary"
  revising      | "Needs revising" | "warning"
  passed        | "Passed"         | "success"
  retired       | "Retired"        | "neutral"
}
