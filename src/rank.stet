// What the player aims for. A rank is earned by the coins of their best 24 hours.

pub table Rank   | coins: Int | title: Str {
  window_box     | 0          | "Window box"
  kitchen_garden | 125        | "Kitchen garden"
  allotment      | 250        | "Allotment"
  market_garden  | 450        | "Market garden"
  orangery       | 700        | "Orangery"
  crystal_palace | 800        | "Crystal palace"
}

pub fn earned(best_day: Int) -> Rank {
  Rank.all.last_where(rank => rank.coins <= best_day)
    else panic("a day can't earn less than nothing")
}

pub fn next(best_day: Int) -> Rank? { Rank.all.first_where(rank => rank.coins > best_day) }
