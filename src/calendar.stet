// The days of the holidays on which something is due, and the money that comes with them.

pub const last_day = 42
pub const weekly_dollars = 5

pub fn is_payday(day: Int) -> Bool { day % 7 == 1 and 1 < day <= last_day }

// Dad pays once for a scrub, from this day on.
pub const offer_day = 29
pub const offer_dollars = 10

// The shop's tip about a last rinse first comes on this day.
pub const tip_day = 36

// Skipping always stops for pocket money, so no player can miss the offer or the tip.
expect is_payday(offer_day) and is_payday(tip_day)
