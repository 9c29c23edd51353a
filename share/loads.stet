// A load may be marked up to this many days after it left.
pub const most_days_late = 7
