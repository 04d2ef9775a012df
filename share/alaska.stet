// The village's time zone. Due dates and every time that the page shows go by it.
pub const zone = "America/Anchorage"
