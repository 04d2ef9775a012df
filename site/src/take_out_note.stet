// Who took a version out of the handbook, when and why.
import ../../src/take_outs { Notice }
import ./village_time

pub fn describe_take_out(notice: Notice) -> Text {
  "{notice.senior} took version {notice.number} out of the handbook on {village_time.date_time(notice.at)}: {notice.reason}"
}

pub view TakeOutNote(notice: Notice) {
  <p class="alert warning take-out">{describe_take_out(notice)}</p>
}
