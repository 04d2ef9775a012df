// Who took a version out of the handbook, when and why.
import locale
import ../../src/take_outs { Notice }

pub fn describe_take_out(notice: Notice) -> Text {
  "{notice.senior} took version {notice.number} out of the handbook on {locale.date_time(notice.at)}: {notice.reason}"
}

pub view TakeOutNote(notice: Notice) {
  <p class="alert warning take-out">{describe_take_out(notice)}</p>
}
