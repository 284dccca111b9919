// A battery that charges more slowly as it fills, and loses capacity as it's used.
// Energy is counted in joules throughout the program.
import bytes { Bytes }

pub const new_capacity = 150_000

// Wear stops here, so that the oldest battery can still tend the beds by the wall.
pub const worn_out_capacity = 45_000

// A battery that's less full than this is in a deep drain.
pub const deep_percent = 20

// Joules a minute. The rate is flat until the battery is half full, and then tapers.
const fastest_rate = 4_500
const slowest_rate = 600
const taper_per_percent = (fastest_rate - slowest_rate) / 50

// A joule of capacity is lost for this many joules used...
const use_per_wear = 500

// ...and each minute, another for this many joules below the line of a deep drain.
const depth_per_wear = 600

pub type Percent = Int where 0 <= it <= 100
pub type Capacity = Int where worn_out_capacity <= it <= new_capacity

pub type Battery { pub readonly charge: Size, pub readonly capacity: Capacity }
  claim @charge <= @capacity

pub Battery is Bytes

pub fn Battery.new(percent: Percent, capacity: Capacity = new_capacity) -> Battery {
  Battery { charge: capacity * percent / 100, capacity }
}

pub fn Battery.percent(self) -> Int { @charge * 100 / @capacity }

// Returns the percentage of its original capacity that it still has.
pub fn Battery.health(self) -> Int { (@capacity * 100).ceil_div(new_capacity) }

// The table shows poor health in red, and a stranding's advice is a new battery if the old one is
// worth replacing. They're meant to differ at just 60%, where the red comes first.
pub fn Battery.has_poor_health(self) -> Bool { @health() <= 60 }

pub fn Battery.is_worth_replacing(self) -> Bool { @health() < 60 }

// Returns the joules that it holds when it's this full.
pub fn Battery.share(self, percent: Percent) -> Size { @capacity * percent / 100 }

pub fn Battery.is_flat(self) -> Bool { @charge == 0 }

pub fn Battery.is_deeply_drained(self) -> Bool { @charge < @share(deep_percent) }

fn Battery.charging_rate(self) -> Int {
  min(fastest_rate, slowest_rate + taper_per_percent * (100 - @percent()))
}

// Returns the battery after a minute at the socket.
pub fn Battery.charged(self) -> Battery {
  claim result.capacity == @capacity
  claim result.charge > @charge or result.charge == @capacity

  Battery { ..self, charge: min(@charge + @charging_rate(), @capacity) }
}

// Returns the battery after a minute that asks it for `demand` joules. It gives what it has.
pub fn Battery.drained(self, demand: Size) -> Battery {
  claim result.charge == max(@charge - demand, 0)
  claim result.capacity <= @capacity

  used = min(demand, @charge)
  charge = @charge - used
  depth = max(@share(deep_percent) - charge, 0)
  wear = used / use_per_wear + depth.ceil_div(depth_per_wear)
  Battery { charge, capacity: max(@capacity - wear, worn_out_capacity) }
}

pub fn Battery.renewed(self) -> Battery { Battery { ..self, capacity: new_capacity } }

// Returns how long it would take at the socket to get this full.
pub fn Battery.minutes_to(self, percent: Percent) -> Size {
  var battery = self, minutes = 0
  while battery.charge < @share(percent) {
    battery = battery.charged()
    minutes += 1
  }

  minutes
}

// A minute at the socket never gives a fuller battery more than it gives an emptier one.
pub proof fn charging_slows(emptier: Battery, fuller: Battery) {
  require emptier.capacity == fuller.capacity, emptier.charge <= fuller.charge
  claim fuller.charged().charge - fuller.charge <= emptier.charged().charge - emptier.charge
}

// The same work costs more capacity if it ends below a fifth full than if it doesn't.
pub proof fn deep_drains_wear_more(deep: Battery, shallow: Battery, demand: Size) {
  require deep.capacity == shallow.capacity
  require 0 <= deep.charge - demand < deep.capacity / 5 <= shallow.charge - demand
  claim deep.drained(demand).capacity < shallow.drained(demand).capacity
    or shallow.drained(demand).capacity == worn_out_capacity
}
