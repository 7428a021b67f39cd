// The server enforces these, and the page needs to know them.

pub const max_photo_bytes = 15_000_000
pub const max_photos_per_repair = 12
