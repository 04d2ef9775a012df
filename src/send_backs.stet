// The marks that seniors sent back during a trial. They don't count toward its pass.
import ../share/marks { Mark }
import ./account { name_of }
import ./state { State }

pub data SentBack { marks: List<Mark>, reason: Text, senior: Text, at: Moment }

// Gives them oldest first.
pub fn of_trial(db: State, id: Str, tester_id: Str) -> List<SentBack> {
  count = db.send_backs.count_under((id, tester_id))
  List.filled_by(count, index => numbered(db, id, tester_id, index + 1))
}

fn numbered(db: State, id: Str, tester_id: Str, number: Int) -> SentBack {
  send_back = db.send_backs.get((id, tester_id, number))
    else panic("send-backs are numbered from 1, with no gaps")
  SentBack {
    marks: send_back.marks,
    reason: send_back.reason,
    senior: name_of(db, send_back.senior_id),
    at: send_back.at,
  }
}

// The indexes of the steps that were ever handed in as needing help, and are now clear.
pub fn turned_clear(earlier: [SentBack], marks: [Mark]) -> List<Int> {
  claim every index: Int {
    result.has(index)
      == (marks.get(index) == :clear
        and any sent_back in earlier { sent_back.marks.get(index) is some(:needed_help(_)) })
  }

  List.filled_by(marks.size, index => index).filter(index => {
    marks[index] is :clear and earlier.any(it => it.marks.get(index) is some(:needed_help(_)))
  })
}
