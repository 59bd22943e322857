// What a call does once it has been checked.

part of coalescer

// The program that an unplanned wake-up is for.
data Cause { program: Program, uses_radio: Bool }

// What a call reports.
type Event = alarm | interrupt(Cause) | charging(Bool) | new_timer(Waiting)

fn Event.program(self) -> Program? {
  if self is :interrupt(cause) { cause.program } else { none }
}

fn Event.radio_user(self) -> Program? {
  if self is :interrupt(Cause { program, uses_radio: true }) { program } else { none }
}

// Returns whether the phone is on the charger from this event on.
fn Event.leaves_charging(self, was_charging: Bool) -> Bool {
  if self is :charging(is_plugged_in) { is_plugged_in } else { was_charging }
}

// Wakes up, fires what's open, and divides the cost among the programs that were served.
fn Phone.step(edit self, now: Time, event: Event) -> Plan {
  require @meter.now <= now, @meter.can_count_to(now)
  proved require if event is :new_timer(timer) {
    now == @meter.now and timer.latest() >= now and (timer.is_on_standby or @can_afford(timer))
  }

  claim @meter.now == now and @is_safe(result) and @is_cheapest(result)
  claim @has_counted_wake_up(old self, event.program()) and @is_rationed(result)
  claim @has_counted_energy(old self, result, event.uses_radio())
  claim @meter.is_charging == if event is :charging(is_on) { is_on } else { old @meter.is_charging }
  claim if event is :new_timer(timer) {
    @has_served(old self, old @waiting + [timer], result, false)
  } else {
    @has_served(old self, old @waiting, result, event.uses_radio())
  }

  spec before = self
  last_plan = @planned.take()
  is_charging = event.leaves_charging(@meter.is_charging)
  if event is :new_timer(timer) { @waiting.push(timer) }

  due = standby.due_at(@waiting, @rationer, now)
  radio = RadioAccess(@waiting, due, @meter, now, is_charging, event.radio_user() is not none)
  @delays.count_late(@waiting, now, radio.has_radio)
  fired = timers.fire_open(edit @waiting, now, radio.has_radio)
  proof step_leaves_room(before, now, event, radio.has_radio, @waiting)

  // Only a wake-up on battery uses a ration or has a cost to share.
  var payers = Set<Program>()
  if now > @meter.now and not is_charging {
    @rationer.count(now, culprits(now, due, last_plan), event.program())
    @past = proof_only(@past + [before.as_woken_at(now)])
    payers = programs_served(event, fired)
  }

  @meter.wake(now, is_charging, payers)
  users = radio_users(event, fired)
  if not users.is_empty() { @meter.use_radio(users, radio.is_other_use) }
  @plan(fired)
}

fn programs_served(event: Event, fired: [Firing]) -> Set<Program> {
  var programs = Set<Program>()
  if event.program() is some(program) { programs.add(program) }
  for firing in fired { programs.add(firing.program) }
  programs
}

fn radio_users(event: Event, fired: [Firing]) -> Set<Program> {
  claim result.is_empty() == not (event.uses_radio() or fired.any(firing => firing.uses_radio))

  var programs = Set<Program>()
  if event.radio_user() is some(program) { programs.add(program) }
  for firing in fired {
    if firing.uses_radio { programs.add(firing.program) }
  }

  programs
}

// Returns the programs whose timers made the phone wake up, and not those that only rode along.
fn culprits(now: Time, due: [Waiting], planned: WakeUp?) -> Set<Program> {
  claim every program: Program {
    result.has(program)
      == ((any timer in due { timer.program == program })
        or (planned is some(next) and next.early_for == program and next.time <= now))
  }

  var programs = Set<Program>()
  for timer in due { programs.add(timer.program) }
  if planned is some(WakeUp { time, early_for: some(program) }) and time <= now {
    programs.add(program)
  }

  programs
}

fn Phone.plan(edit self, take fire: List<Firing>) -> Plan {
  claim result.fire == old fire and result.depth == @meter.depth and @is_rationed(result)
  claim @can_be_back_in_time(result) and @is_cheapest(result)
  claim @misses_nothing_due(result) and @strands_no_timer(result)

  @planned = planner.next_wake_up(@waiting, @meter, @rationer)
  wake_at = @planned?.time
  @meter.sleep(wake_at)
  Plan { fire, depth: @meter.depth, wake_at }
}
