// Saves that earlier versions of the built game wrote. Never write them again.

// An untouched garden at 06:00 on day 2, from before beds could be moved.
pub const day_2_save: [u8] = embed "../golden/day_2.garden"

// A garden at 06:00 on day 2, a day after every robot was given 0% caution and 50% preferred
// charge. Its news has a stranding from before strandings had advice of their own.
pub const stranded_save: [u8] = embed "../golden/stranded.garden"
