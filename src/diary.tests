// Three apprentices write, test and swap one routine in any order, and a diary of what succeeded
// says what the handbook should have. It doesn't know which moves are allowed, so it can't share a
// mistake about that with the server or with model.tests.
import calls
import server/scenarios
import ./crew { Crew, all_clear, stuck, with_crew }
import ./handbook

with scenarios

type Who = Int where 0 <= it <= 2

type Move =
  | revise
  | arrange(Who)
  | carry_out(is_clear: Bool)
  | confirm
  | send_back
  | set_aside
  | call_off
  | reassign(Who)
  | whole_trial(Who, Bool)  // Single moves seldom get as far as a pass.

// What the test has seen succeed, which it keeps without the server's help.
data Diary {
  author: Who = 0,
  tester: Who = 1,
  wrote: List<Who> = [0],
  tried: List<Who> = [],
  revisions: Int = 0,
  on_trial: Int = 0,
  was_clear: Bool = false,
  passed: Int? = none,
}

test "whatever people try, the handbook has just the words that a fresh tester found clear" (
  moves: [Move; 40],
) {
  set_time_limit(5m)
  with_crew(crew => {
    var diary = Diary {}
    crew.hand_in(["Wording 0", "Finish"])
    for move in moves {
      make_move(crew, edit diary, move) catch calls.CallError(refusal) {
        expect refusal.kind is :invalid | :not_found
      }

      published = crew.sam.send(Server.handbook.entries()).first()?.wording.steps[0].text
      expect published == diary.passed.map(revision => "Wording {revision}")
    }
  })
}

fn make_move(crew: Crew, edit diary: Diary, move: Move) {
  people = [crew.ann, crew.bo, crew.cy]
  tester = people[diary.tester]
  match move {
    :revise => {
      Crew { ..crew, ann: people[diary.author] }.hand_in([
        "Wording {diary.revisions + 1}",
        "Finish",
      ])
      diary.revisions += 1
      diary.wrote.push(diary.author)
    }
    :arrange(who) => {
      crew.arrange(people[who])
      expect not diary.wrote.has(who) and not diary.tried.has(who)
      (diary.tester, diary.on_trial, diary.was_clear) = (who, diary.revisions, false)
    }
    :carry_out(is_clear) => {
      crew.carry_out(tester, if is_clear { all_clear } else { stuck })
      diary.tried.push(diary.tester)
      diary.was_clear = is_clear
    }
    :confirm => {
      crew.confirm(tester)
      if diary.was_clear { diary.passed = diary.on_trial }
    }
    :whole_trial(who, is_clear) => {
      for part in [Move.arrange(who), :carry_out(is_clear), :confirm] {
        make_move(crew, edit diary, part)
      }
    }
    :send_back => crew.send_back(tester, "Look again.")
    :set_aside => crew.set_aside(tester, "No time.")
    :call_off => crew.call_off(tester)
    :reassign(who) => {
      crew.reassign(people[who])
      diary.author = who
    }
  }
}
