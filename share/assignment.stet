// What a senior says about a routine when they assign it. A form shows the message that follows
// each `where`.
import time

pub type Title = Text
  where not it.is_blank() and it.char_count() <= 100, "Name the routine, in up to 100 characters."

pub type Brief = Text where it.char_count() <= 1_000, "Keep this to 1,000 characters."

// The parts of the water system, which are also the handbook's chapters.
pub table Area | label: Str {
  heat         | "Heat and boilers"
  loops        | "Circulation loops"
  treatment    | "Treatment and testing"
  homes        | "Service lines and homes"
  emergencies  | "Freeze-ups and outages"
  other        | "Other routines"
}

pub data Details { title: Title, area: Area = :heat, brief: Brief = "", due: time.Date? = none }
