// How long a character can be reserved for.

pub const longest = 72h
pub const last_day = 24h  // before the closing date, when everyone can log
pub const rest = 24h      // before an artist can reserve for the same owner again
