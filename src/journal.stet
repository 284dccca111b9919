// What has happened lately: the last day, minute by minute, and the latest news.
import bytes { Bytes }
import ./clock { minutes_per_day }
import ./event { Event }
import ./schedule { RobotId, robot_count }

const news_kept = 20

// A robot at the socket is `queuing` if it wants to charge and it isn't its turn.
pub type Activity = working | charging | queuing | resting | stranded

pub data Reading { activity: Activity, percent: Int }
pub data News { minute: Int, event: Event }

// What happened in one minute.
pub data Entry {
  readings: [Reading; robot_count],
  coins: Int = 0,
  losses: Int = 0,
  strandings: Int = 0,
}

// `best_day` is the most coins that any 24 hours have earned.
pub type Journal {
  pub readonly day: Deque<Entry>,
  pub readonly news: List<News>,
  pub readonly best_day: Int,
}

pub Journal is Bytes

pub fn Journal.new() -> Journal { Journal { day: Deque(), news: [], best_day: 0 } }

pub fn Journal.record(edit self, minute: Int, readings: [Reading; robot_count], events: [Event]) {
  var entry = Entry {
    readings,
    losses: events.count(happened => happened.story() is some(:loss(_, _))),
    strandings: events.count(happened => happened.story() is some(:stranding(_, _))),
  }

  for happened in events {
    if happened is :earned(coins) { entry.coins += coins }
  }

  @day.push_back(entry)
  if @day.size > minutes_per_day { _ = @day.pop_front() }
  @best_day = max(@best_day, @coins_in_last_day())
  @add_news(minute, events)
}

pub fn Journal.add_news(edit self, minute: Int, events: [Event]) {
  for happened in events {
    if happened.story() is not none { @news.push(News { minute, event: happened }) }
  }

  if @news.size > news_kept { @news.remove_range(0, @news.size - news_kept) }
}

pub spec fn Journal.is_same_but_for_best(self, other: Journal) -> Bool {
  identical(Journal { ..self, best_day: other.best_day }, other)
}

pub fn Journal.raise_best_day(edit self, coins: Int) { @best_day = max(@best_day, coins) }

pub fn Journal.coins_in_last_day(self) -> Int { @day.map(entry => entry.coins).sum() }

pub fn Journal.losses_in_last_day(self) -> Int { @day.map(entry => entry.losses).sum() }

pub fn Journal.strandings_in_last_day(self) -> Int { @day.map(entry => entry.strandings).sum() }

// The minute that has just passed was 1 minute ago.
pub fn Journal.reading(self, id: RobotId, minutes_ago: Int) -> Reading? {
  (try @day.get(@day.size - minutes_ago)).readings[id]
}

pub fn Journal.charging_robot(self, minutes_ago: Int) -> RobotId? {
  entry = try @day.get(@day.size - minutes_ago)
  RobotId.of(try entry.readings.find_where(reading => reading.activity is :charging))
}

pub fn Journal.queuing_percent(self, id: RobotId) -> Int {
  @percent_of_day(entry => entry.readings[id].activity is :queuing)
}

pub fn Journal.socket_percent(self) -> Int {
  @percent_of_day(entry => entry.readings.any(reading => reading.activity is :charging))
}

fn Journal.percent_of_day(self, matches: fn(Entry) -> Bool) -> Int {
  if @day.is_empty() { 0 } else { @day.count(matches) * 100 / @day.size }
}
