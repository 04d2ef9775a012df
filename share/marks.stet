// What a tester says of each step, and how far their trial has got.
import ./wording { Note }

pub type Mark = unmarked | clear | needed_help(Note)

pub table Status | label: Str             | is_open: Bool {
  arranged       | "Not begun"            | true
  under_way      | "Under way"            | true
  handed_in      | "Waiting for a senior" | true
  confirmed      | "Confirmed"            | false
  set_aside      | "Set aside"            | false
}

claim every status: Status { status.is_open == (status is not :confirmed | :set_aside) }

pub fn are_all_clear(marks: [Mark]) -> Bool {
  claim result == (marks.size > 0 and every mark in marks { mark == :clear })

  not marks.is_empty() and marks.all(mark => mark is :clear)
}

expect are_all_clear([:clear, :clear])
expect not are_all_clear([:clear, :unmarked])
expect not are_all_clear([:needed_help(""), :clear])
expect not are_all_clear([])
