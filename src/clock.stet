// The game's days and nights. A time is a number of minutes since midnight on day 1.

pub const minutes_per_day = 24 * 60

pub const dawn = 6 * 60
pub const dusk = 21 * 60

pub fn day(minute: Int) -> Int { minute / minutes_per_day + 1 }

pub fn since_midnight(minute: Int) -> Int { minute.floor_mod(minutes_per_day) }

pub fn is_dawn(minute: Int) -> Bool { since_midnight(minute) == dawn }

pub fn is_night(minute: Int) -> Bool { not (dawn <= since_midnight(minute) < dusk) }
