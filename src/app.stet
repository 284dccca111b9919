// A game in progress: the greenhouse, its diary, and what the player is pointing at.
import ./bed { Crop }
import ./diary { Diary, MorningsAgo }
import ./floor { Spot }
import ./garden_name { Name, default_name }
import ./greenhouse { Greenhouse }
import ./help { Page }
import ./refusal { Refusal }
import ./save { Save }
import ./schedule { RobotId, robot_count }
import ./speed { Speed }
import ./temperament { Dial }

pub type Dialog = help(Page) | quit | diary(selected: MorningsAgo) | go_back(MorningsAgo)

pub data App {
  name: Name,
  greenhouse: Greenhouse,
  diary: Diary,
  cursor: Spot = Spot { column: 8, row: 3 },
  selected: RobotId = 0,
  speed: Speed = :normal,
  is_paused: Bool = false,
  dialog: Dialog? = none,
  // The bed that the player has chosen to move.
  marked: Spot? = none,
  // Why the player's last order wasn't carried out, for as long as that reason holds.
  refusal: Refusal? = none,
  // What autosave is to save next. It's a copy, since a beat may run on past 06:00.
  due_save: Save? = none,
  // Why the latest save failed, if it did.
  save_failure: Text? = none,
}

pub fn App.new(take name: Name = default_name) -> App {
  greenhouse = Greenhouse.new()
  App { name, greenhouse, diary: Diary.new(greenhouse) }
}

pub fn App.reopen(take name: Name, take save: Save) -> App {
  Save { greenhouse, diary, cursor, selected, speed } = take save
  App { name, greenhouse, diary, cursor, selected, speed, is_paused: true }
}

pub fn App.to_save(self) -> Save {
  Save {
    greenhouse: @greenhouse,
    diary: @diary,
    cursor: @cursor,
    selected: @selected,
    speed: @speed,
  }
}

pub fn App.is_running(self) -> Bool { not @is_paused and @dialog is none }

pub fn App.beat(edit self) {
  for _ in 0..@speed.minutes_per_beat {
    @greenhouse.tick()
    if @greenhouse.is_morning() {
      @diary.add(@greenhouse)
      @due_save = @to_save()
    }
  }

  if @refusal is some(reason) and @has_lapsed(reason) { @refusal = none }
}

// Whether time has done away with the reason for a refusal.
fn App.has_lapsed(self, reason: Refusal) -> Bool {
  match reason {
    :battery_is_new => @greenhouse.crew.robots[@selected].battery.health() < 100
    :costs(price) => @greenhouse.garden.coins >= price
    :blocks_socket | :occupied | :too_shady(_) | :no_bed | :no_bed_to_move => false
  }
}

pub fn App.change_speed(edit self) { @speed = Speed.all[(Int(@speed) + 1) % Speed.all.size] }

pub fn App.move_cursor(edit self, across: Int, down: Int) {
  @refusal = none
  if @cursor.offset(across, down) is some(spot) { @cursor = spot }
}

pub fn App.lay(edit self, crop: Crop) {
  @refusal = none
  @greenhouse.lay(@cursor, crop) catch reason { @refusal = reason }
}

pub fn App.dig_up(edit self) {
  @refusal = none
  @greenhouse.dig_up(@cursor) catch reason { @refusal = reason }
  if @marked == @cursor { @clear_mark() }
}

pub fn App.mark_or_move(edit self) {
  match @marked {
    none if @greenhouse.garden.beds.has(@cursor) => (@marked, @refusal) = (@cursor, none)
    none => @refusal = :no_bed_to_move
    some(from) if from == @cursor => @clear_mark()
    some(from) => {
      @greenhouse.move_bed(from, @cursor)
      @clear_mark()
    } catch reason {
      @refusal = reason
    }
  }
}

pub fn App.clear_mark(edit self) { (@marked, @refusal) = (none, none) }

pub fn App.select_next_robot(edit self) {
  @refusal = none
  @selected = (@selected + 1) % robot_count
}

pub fn App.turn_dial(edit self, dial: Dial, steps: Int) {
  @greenhouse.turn_dial(@selected, dial, steps)
}

pub fn App.buy_battery(edit self) {
  @refusal = none
  @greenhouse.buy_battery(@selected) catch reason { @refusal = reason }
}

pub fn App.go_back(edit self, ago: MorningsAgo) {
  require ago < @diary.mornings.size
  claim @greenhouse.is_same_but_for_best((old @diary).mornings[ago].value)
  claim @greenhouse.journal.best_day
    == max((old @greenhouse).journal.best_day, (old @diary).mornings[ago].journal.best_day)
  claim identical(@diary.mornings[..], (old @diary).mornings[ago..])
  claim @cursor == old @cursor and @selected == old @selected and @speed == old @speed

  best_day = @greenhouse.journal.best_day
  @greenhouse = @diary.turn_back(ago)
  @greenhouse.raise_best_day(best_day)
  (@is_paused, @dialog, @marked, @refusal) = (true, none, none, none)
  @due_save = @to_save()
}
