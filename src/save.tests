import ./app { App }
import ./testing/orders { Order, Orders, give }

fn expect_reopens_as_left(earlier: Orders, speed: Speed, later: Orders) {
  var app = App.new()
  give(edit app, earlier)
  (app.speed, app.dialog) = (speed, :quit)
  var reopened = App.reopen(app.name, decode(encode(app.to_save())))
  expect reopened
    == App { ..app, is_paused: true, dialog: none, marked: none, refusal: none, due_save: none }

  (app.speed, reopened.speed) = (:normal, :normal)
  give(edit app, later)
  give(edit reopened, later)

  // Unlike `==`, the bytes go by the order of the beds, which breaks ties between chores.
  expect encode(reopened.to_save()) == encode(app.to_save())
}

test "a garden reopens as it was left, but paused, and plays on as it would have" (
  earlier: Orders,
  speed: Speed,
  later: Orders,
) {
  set_time_limit(120s)
  expect_reopens_as_left(earlier, speed, later)
}

test "so does one that's left at 06:00 on day 2, while that morning's save is due" {
  expect_reopens_as_left(List.filled(6, Order.wait(240)), :fast, [:wait(60)])
}

// Returns the bytes of a garden that's a minute old, so that there are few enough to try them all.
fn small_save() -> List<u8> {
  var app = App.new()
  app.beat()
  encode(app.to_save())
}

test "a save that's empty, cut short or added to is damaged" {
  contents = small_save()
  for size in 0..contents.size { expect decode(contents[..size]) fails :damaged }
  expect decode(contents + [0]) fails :damaged
}

test "a save with any one byte changed is damaged" {
  var contents = small_save()
  for index in 0..contents.size {
    for flipped in [u8(1), 16, 128, 255] {
      contents[index] ^= flipped
      expect decode(contents) fails :damaged
      contents[index] ^= flipped
    }
  }
}
