// How one robot spends a minute off the charger.
part of crew

fn Crew.work(edit self, id: RobotId, edit garden: Garden, is_cold: Bool, edit events: List<Event>) {
  claim @robots[id].battery.charge <= (old @robots)[id].battery.charge
  claim has_carried_on(@robots[id], (old @robots)[id])
  claim has_paid(@robots[id], (old @robots)[id], Conditions {
    is_muddy: (old garden).is_muddy((old @robots)[id].spot),
    is_cold,
  })

  claim every spot: Spot {
    garden.is_muddy(spot) == (old garden).is_muddy(spot)
      or (garden.is_muddy(spot) and has_nearly_watered((old @robots)[id], spot))
  }

  claim garden.has_kept_beds(old garden)
  claim rescue.has_advanced(@robots, old @robots, id)
  claim if is_at_socket((old @robots)[id]) { is_at_socket(@robots[id]) }

  // All that it does to the others is to move the one that it's towing.
  claim every other, was in old @robots {
    other == id
      or @robots[other] == was
      or (rescue.is_fetching((old @robots)[id], other) and rescue.was_carried(@robots[other], was))
  }

  finished = @robots[id].act(Conditions { is_muddy: garden.is_muddy(@robots[id].spot), is_cold })
  if finished is some(job) { @finish(id, job, edit garden, edit events) }
  if @robots[id].towed_friend() is some(friend) { @robots[friend].carry_to(@robots[id].spot) }
  if @robots[id].state is :stranded(0) {
    events.push(:ran_flat(id, advice.after_stranding(@robots[id])))
  }

  if rescue.needs_gardener(@robots, id) {
    @robots[id].carry_to(floor.socket)
    events.push(:wheeled_home(id))
  }
}

fn Crew.finish(edit self, id: RobotId, job: Job, edit garden: Garden, edit events: List<Event>) {
  proved require if job.work is :tow(friend) {
    not rescue.has_helper(@robots, friend) and @robots[friend].state is :stranded(_)
  }

  match job.work {
    :chore(chore) => {
      coins = garden.tend(job.spot, chore)
      if coins > 0 { events.push(:earned(coins)) }
    }
    :tow(friend) => {
      @robots[friend].carry_to(floor.socket)
      events.push(:towed_home(id, friend))
    }
  }
}
