// The example in README.md. If this has to change, so does that.
import server/scenarios
import ./testing/machine { Window, on_machine }

with scenarios

const first_morning = [
  "Day 1 06:00",
  "PAUSED",
  " 30 coins",
  "▓       ·  ·  ·  ·  ·  ·  ·  ·  ·  ·  ·  ·  ·  ·  ·  ·  ·  ·  ·  ·  ·  ·  ·  · │",
  "▓       ·  ·  · ~.  v  v  ·  ·  ·  ψ  ψ  ·  ·  ·  ·  ·  ·  ·  ·  ·  ·  ·  ·  · │",
  "▓    A  ·  ·  ·  ·  ·  ·  ·  ·  ·  ·  ·  ·  ·  ·  ·  ·  ·  ·  ·  ·  ·  ·  ·  · │",
  "▓◘   B ≡≡≡ ·  ·  ·  ·  ·  ·  · [·] ·  ·  ·  ·  ·  ·  ·  ·  ·  ·  ·  ·  ·  ·  · │",
  "▓    C  ·  ·  ·  ·  ·  ·  ·  ·  ·  ·  ·  ·  ·  ·  ·  ·  ·  ·  ·  ·  ·  ·  ·  · │",
  "▓       ·  ·  ·  v  ♣  v  ·  ·  · ~.  ψ  ·  ·  ·  ·  ·  ·  ·  ·  ·  ·  ·  ·  · │",
  "▓       ·  ·  ·  ·  ·  ·  ·  ·  ·  ·  ·  ·  ·  ·  ·  ·  ·  ·  ·  ·  ·  ·  ·  · │",
  "▓──────┴ 1 lettuce from here ──┴ 2 tomato from here ───┴ 3 melon from here ────╯",
  "8 min from the socket. Room for: lettuce (free), tomato (15)",
]

const tuned_robots = [
  "         charge      health caution generous prefers  doing",
  " Acorn   ▄▄▖▁▁▁  40%   100%     15%      60%     70%  waiting for its turn",
  "▸Basil   ▄▄▄▄▁▁  65%   100%     30%      90%     90%  waiting for its turn",
  " Clover  ▄▄▄▄▄▖  90%   100%     15%      20%     90%  resting",
]

const first_day = [
  "        ─────── at 06:00 ───────   ───── in the 24 hours before ─────",
  "   Day  Beds  Dried out    Coins   Earned    Lost  Strandings    Busy",
  "▸    2    11          0      123      108       0           0     71%",
  "     1    10          0       30        0       0           0      0%",
]

const strip_on_day_2 = [
  " Turns ───────┬04:00──────┬05:00─────now───────────┬07:00──────┬08:00───────────",
  " Acorn  ▅▄▄▃▃▃▂▂▂▂▃▄▅▅▅▅▄▄▃▃▃▂▂▂▃▄▅▅▅▅┃             ░▒▒▒░             waits   4%",
  " Basil  ▅▆▆▇▇▆▆▅▅▄▄▄▃▃▅▅▆▆▇▇▇▇▆▆▆▅▅▅▅▆┃░                              waits   6%",
  " Clover ▅▅▅▅▄▄▄▅▅▆▆▆▆▆▆▅▅▅▅▅▄▄▅▆▆▆▅▅▄▄┃░▒▒▒▒░                         waits  10%",
  " Socket BBBB··CCCAAAABBBBB··CCCCAAABBB┃BCCCCC·······AAAAA············ busy   71%",
]

fn expect_lines(screen: Str, lines: [Str]) {
  for line in lines { expect screen.contains(line) }
}

test "the first few minutes go as shown, even if the player is a little slow to begin" {
  set_time_limit(120s)
  on_machine(() => {
    var window = Window.new("practice")
    _ = window.wait_for(each("06:00", "06:45"))
    expect_lines(window.press("d\ry"), first_morning)
    expect_lines(window.press("2"), [
      " 15 coins",
      "A tomato bed, worth 6 a harvest: 0% grown, thirsty",
    ])
    expect_lines(window.press("CC\tpp"), tuned_robots)

    _ = window.press("ff ")
    _ = window.wait_for("Day 2 07:")
    expect_lines(window.press("d"), first_day)
    screen = window.press("\ry")
    expect_lines(screen, strip_on_day_2)
    expect window.leave(:quit) == 0

    window = Window.new("practice")
    expect window.screen() == screen
  })
}
