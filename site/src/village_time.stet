// Moments as the village's clocks show them, whatever the device is set to, so that a sheet in the
// binder matches every screen. package.stet lets no other file format one.
import locale
import ../../share/alaska

pub fn date(at: Moment) -> Text { locale.moment_date(at, zone: alaska.zone) }
pub fn date_time(at: Moment) -> Text { locale.date_time(at, zone: alaska.zone) }
