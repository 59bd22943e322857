// Plays generated workloads through the library's exports, and checks each answer against a plain
// model that goes one tick at a time. The model calls nothing of the library's.

import random
import /coalescer { Phone, Plan, Problem, is_unchanged }
import /core/delays { Delays }
import /core/device { Depth, Device, Radio }
import /core/ration { Ration }
import /core/timers { Timer }
import ./bill { Bill }

// Every cost is a multiple of 12, so up to four programs can share it exactly.
const even_device = Device {
  depths: [
    Depth { power: 60, wake_energy: 120, min_sleep: 0 },
    Depth { power: 24, wake_energy: 240, min_sleep: 2 },
    Depth { power: 12, wake_energy: 360, min_sleep: 15 },
  ],
  radio: Radio { start_energy: 600, power: 36, tail: 12 },
}

const tight_ration = Ration { wake_ups: 3, span: 50 }

type Span = Int where 1 <= it <= 70
type Who = u32 where it <= 3
type Id = u64 where it <= 5
type Ticks = Int where 0 <= it <= 60

data Request { who: Who, id: Id, delay: Ticks, width: Ticks, period: Ticks?, uses_radio: Bool }

// A wake-up that wasn't planned.
type Surprise = interrupt(Who, Bool) | charging(Bool)

type Step =
  | set(Request)
  | offer(Request)
  | cancel(Who, Id)
  | ration(Who, u32)
  | wait(Ticks)
  | surprise(Surprise)
  // It comes just when the phone was due to wake, and is reported in place of that wake-up.
  | coincidence(Surprise)
  | oversleep(Ticks)

// A timer as it was set, and how many of its windows have been fired.
data Promise { timer: Timer, rounds: Int, is_on_standby: Bool = false }

fn Promise.earliest(self) -> Int { @timer.earliest + @rounds * @timer.period }
fn Promise.latest(self) -> Int { @timer.latest + @rounds * @timer.period }

// Returns the size of the largest set of a group's timers that coincide.
fn most_that_coincide(group: [Promise], span: Int) -> Int {
  var most = 0
  for one in group {
    spans_apart = group.map(other => other.latest() / span - one.latest() / span)
    most = max(most, spans_apart.count(spans => spans * span % one.timer.period == 0))
  }

  most
}

// Returns the wake-ups that a program's timers hold in the span from `start` until `end`.
fn wake_ups_held(promises: [Promise], start: Int, end: Int) -> Int {
  var held = 0
  span = end - start
  repeating = promises.filter(each => each.timer.period > 0 and each.latest() < end)
  for period, group in repeating.group_by(each => each.timer.period) {
    if period % span == 0 { held += most_that_coincide(group, span) }
  }

  for promise in repeating.filter(each => each.timer.period % span != 0) {
    var deadline = max(promise.latest(), start)
    while deadline < end {
      (held, deadline) = (held + 1, deadline + promise.timer.period)
    }
  }

  var left = promises.filter(each => each.timer.period == 0 and each.latest() >= start)
  for tick in start..end {
    for uses_radio in [false, true] {
      if left.any(each => each.timer.uses_radio == uses_radio and each.latest() == tick) {
        held += 1
        left.retain(each => each.timer.uses_radio != uses_radio or each.earliest() > tick)
      }
    }
  }

  held
}

type Referee {
  hardware: Device,
  limit: Ration,
  phone: Phone,
  // Each ration that a program has been given, in order.
  given: List<(u32, u32)> = [],
  plan: Plan = Plan { fire: [], depth: 0, wake_at: none },
  clock: Int = 0,
  woke_at: Int = 0,
  is_charging: Bool = false,
  has_overslept: Bool = false,
  promises: List<Promise> = [],
  radio_used_at: Int? = none,
  // Its last use that wasn't just by standby chores that weren't due, on battery.
  other_use_at: Int? = none,
  radio_users: Set<u32> = Set(),
  // All that the battery has given, whoever pays for it.
  spent: Int = 0,
  bill: Bill = Bill {},
  // What the radio has drawn since the last wake-up, which is split in one piece.
  unbilled_tail: Int = 0,
  // The program that the planned wake-up is for, if it's an early one to catch the radio.
  early_for: u32? = none,
  // The wake-ups that count against a ration, by program and span.
  caused: Map<(u32, Int), Int> = Map(),
  // Those of them that were only for an interrupt.
  interrupts: Map<(u32, Int), Int> = Map(),
  // The planned wake-ups on battery, by the program that they were for and the ration's span.
  alarms: Map<(u32, Int), Int> = Map(),
  // The program of each timer that has been put on standby.
  put_on_standby: List<u32> = [],
  // The program of each standby timer's firing that came after its latest time.
  late_firings: List<u32> = [],
  // The furthest that each program's standby timers have waited past their latest times, whatever
  // became of them.
  longest_delays: [Int; 4] = [0; 4],
}

fn Referee.spend(edit self, energy: u32, payers: Set<u32>) {
  if @is_charging { return }
  @spent += energy
  @bill.split(energy, payers)
}

fn Referee.radio_off_after(self) -> i128 {
  if @radio_used_at is some(time) { i128(time) + @hardware.radio.tail } else { -1 }
}

fn Referee.is_radio_on(self) -> Bool { @clock <= @radio_off_after() }

fn Referee.is_near_other_use(self, tails: Int) -> Bool {
  @other_use_at is some(time) and @clock <= time + i128(@hardware.radio.tail) * tails
}

fn Referee.tick(edit self) {
  @clock += 1
  if @is_radio_on() { expect @is_near_other_use(2) }
  for promise in @promises.filter(each => each.is_on_standby) {
    edit longest = @longest_delays[promise.timer.program]
    longest = max(longest, @clock - promise.latest())
  }

  @spend(@hardware.depths[@plan.depth].power, Set())
  if @is_radio_on() and not @is_charging {
    @spent += @hardware.radio.power
    @unbilled_tail += @hardware.radio.power
  }
}

// Checks the plan that a call returned, and bills the programs that it served.
fn Referee.follow(edit self, plan: Plan, cause: u32? = none, cause_uses_radio: Bool = false) {
  var users = Set<u32>(), radio_users = Set<u32>()
  if cause is some(program) {
    users.add(program)
    if cause_uses_radio { radio_users.add(program) }
  }

  due = @due(@promises, @clock)
  if @clock > @woke_at and not @is_charging { @count_wake_up(due, cause) }
  @check_firings(plan, cause_uses_radio or due.any(promise => promise.timer.uses_radio))
  for firing in plan.fire {
    users.add(firing.program)
    if firing.uses_radio { radio_users.add(firing.program) }
  }

  @bill.split(replace(edit @unbilled_tail, 0), @radio_users)
  if @clock > @woke_at { @spend(@hardware.depths[@plan.depth].wake_energy, users) }
  if not radio_users.is_empty() {
    if not @is_radio_on() { @spend(@hardware.radio.start_energy, radio_users) }
    if @radio_used_at != @clock { @radio_users = Set() }
    @radio_users.add_all(radio_users)
    @radio_used_at = @clock
  }

  (@woke_at, @plan) = (@clock, plan)
  @check_sleep()
}

fn Referee.accepted(self) -> List<Promise> { @promises.filter(each => not each.is_on_standby) }

// Returns those that would be due at `tick`, if these timers were waiting.
fn Referee.due(self, promises: [Promise], tick: Int) -> List<Promise> {
  promises.filter(each => {
    each.latest() <= tick
      and (not each.is_on_standby or @spare(each.timer.program, promises, tick / @limit.span) > 0)
  })
}

fn Referee.count_wake_up(edit self, due: [Promise], cause: u32?) {
  for who in [u32(0), 1, 2, 3] {
    is_due = due.any(promise => promise.timer.program == who)
    is_early = @early_for == who and @plan.wake_at is some(time) and time <= @clock
    if is_due or is_early or cause == who { @caused.increment((who, @clock / @limit.span)) }
    if cause == who and not (is_due or is_early) {
      @interrupts.increment((who, @clock / @limit.span))
    }
  }
}

fn Referee.ration_of(self, who: u32) -> u32 {
  @given.last_where(((program, _)) => program == who)?.1 else @limit.wake_ups
}

// Returns how many wake-ups a program would have left in a span, if these timers were waiting.
fn Referee.spare(self, who: u32, promises: [Promise], span: Int) -> Int {
  own = promises.filter(promise => promise.timer.program == who and not promise.is_on_standby)
  held = wake_ups_held(own, span * @limit.span, (span + 1) * @limit.span)
  @ration_of(who) - (@caused.get((who, span)) else 0) - held
}

fn Referee.fits_ration(self, timer: Timer) -> Bool {
  var promise = Promise { timer, rounds: 0 }
  is_chore_due = @due(@promises + [promise], @clock).any(each => each.timer.uses_radio)
  has_radio = @is_charging or @is_radio_on() or is_chore_due
  if timer.earliest <= @clock and (has_radio or not timer.uses_radio) {
    if timer.period == 0 { return true }
    promise.rounds = 1
  }

  // Once every timer's first deadline has passed, all spans are alike.
  promises = @promises + [promise]
  horizon = promises.map(each => each.latest()).max() else panic("there's a promise")
  first = promise.latest() / @limit.span
  last = if timer.period == 0 { first } else { horizon / @limit.span + 1 }
  for span in first..=last {
    if @spare(timer.program, promises, span) < 0 { return false }
  }

  true
}

// Returns whether a program's accepted timers could take it over this ration, in any span to come.
fn Referee.could_overdraw(self, who: u32, wake_ups: u32) -> Bool {
  own = @accepted().filter(promise => promise.timer.program == who)
  horizon = own.map(each => each.latest()).max() else return false
  for span in @clock / @limit.span..=horizon / @limit.span + 1 {
    held = wake_ups_held(own, span * @limit.span, (span + 1) * @limit.span)
    used = (@caused.get((who, span)) else 0) - (@interrupts.get((who, span)) else 0)
    if held > 0 and used + held > wake_ups { return true }
  }

  false
}

fn Referee.refusal(self, timer: Timer) -> Problem? {
  if 0 < timer.period <= timer.latest - timer.earliest { return :windows_overlap }
  if timer.latest < @clock { return :deadline_passed }
  if @promises.any(each => (each.timer.program, each.timer.id) == (timer.program, timer.id)) {
    return :id_in_use
  }

  if @fits_ration(timer) { none } else { :over_ration }
}

fn Referee.check_firings(edit self, plan: Plan, needs_radio: Bool) {
  has_radio = @is_charging or @is_radio_on() or needs_radio
  open = @promises.filter(each => each.timer.uses_radio and each.earliest() <= @clock)
  if needs_radio or (has_radio and open.any(chore => @is_charging or not chore.is_on_standby)) {
    @other_use_at = @clock
  }

  var kept = List<Promise>(), fired = 0
  for promise in @promises {
    timer = promise.timer
    var next = promise
    may_use_radio = if promise.is_on_standby { @is_near_other_use(1) } else { has_radio }
    if promise.earliest() <= @clock and (may_use_radio or not timer.uses_radio) {
      firing = plan.fire[fired]
      fired += 1
      expect (firing.program, firing.id) == (timer.program, timer.id)
      expect firing.uses_radio == timer.uses_radio
      expect (firing.earliest, firing.latest) == (promise.earliest(), promise.latest())
      expect @clock <= firing.latest or @has_overslept or promise.is_on_standby
      if promise.is_on_standby and @clock > promise.latest() { @late_firings.push(timer.program) }

      next.rounds += 1
      while timer.period > 0 and next.earliest() <= @clock { next.rounds += 1 }
      expect firing.merged == next.rounds - promise.rounds - 1
    }

    if timer.period > 0 or next.rounds == 0 { kept.push(next) }
  }

  expect plan.fire.size == fired
  @promises = kept
}

fn Referee.cheapest_sleep(self, ticks: Int) -> Int {
  usable = @hardware.depths.filter(depth => depth.min_sleep <= ticks)
  usable.map(depth => depth.power * ticks + depth.wake_energy).min() else panic("no depth")
}

// Returns when to wake up early to catch the radio, and for which program, if it should.
fn Referee.early_wake_up(self) -> (Int, u32)? {
  if @is_charging or @accepted().any(promise => promise.latest() <= @radio_off_after()) {
    return none
  }

  chores = @accepted().filter(promise => promise.timer.uses_radio)
  first_due = try chores.min_by(chore => chore.latest())
  batch = chores.filter(chore => chore.earliest() <= first_due.latest())
  time = try batch.map(chore => chore.earliest()).max()
  if not (@clock < time <= @radio_off_after()) { return none }

  who = first_due.timer.program
  can_afford = @spare(who, @promises, time / @limit.span) > 0
  if @does_waking_early_pay(time) and can_afford { (time, who) } else { none }
}

fn Referee.does_waking_early_pay(self, time: Int) -> Bool {
  counted = @promises.filter(promise => promise.timer.uses_radio or not promise.is_on_standby)
  (early_wake_ups, wake_ups) = @both_ways(counted, time)
  (early_uses, uses) = @both_ways(counted.filter(promise => promise.timer.uses_radio), time)
  if uses[0] <= time or @would_repeat_ride_along(time, uses[0], early_uses.get(1)) { return false }
  end = (early_wake_ups + wake_ups).max() else panic("there's a wake-up")
  @cost_of_sleeps(early_wake_ups, end) + @cost_of_radio(early_uses)
    < @cost_of_sleeps(wake_ups, end) + @cost_of_radio(uses)
}

// Returns whether waking at `time` serves a chore whose next window is open throughout a local
// timer's, which ends in the tail of a `start` and before the radio's `next_use`.
fn Referee.would_repeat_ride_along(self, time: Int, start: Int, next_use: Int?) -> Bool {
  served = @accepted().filter(each => each.timer.uses_radio and each.earliest() <= time)
  repeating = served.filter(each => each.timer.period > 0)
  opens = repeating.map(each => each.earliest() + each.timer.period).min() else return false
  end = next_use else panic("a repeating chore is due again")
  for local in @accepted().filter(each => not each.timer.uses_radio) {
    var next = copy local
    while next.timer.period > 0 and next.earliest() < opens { next.rounds += 1 }
    is_in_tail = next.latest() - start <= @hardware.radio.tail
    if opens <= next.earliest() and next.latest() < end and is_in_tail { return true }
  }

  false
}

// Returns when these timers would be served by waking early at `time`, and when by waiting, as far
// as the first time after the early wake-up.
fn Referee.both_ways(self, promises: [Promise], time: Int) -> (List<Int>, List<Int>) {
  first = promises.filter_map(promise => @due_tick(promise)).min() else panic("there's a chore")
  var left = promises.filter(promise => promise.timer.period > 0 or promise.earliest() > time)
  for edit promise in left {
    while promise.earliest() <= time { promise.rounds += 1 }
  }

  var early: List<Int> = [time], waiting: List<Int> = [first]
  if left.filter_map(promise => @due_tick(promise)).min() is some(next) {
    early.push(next)
    if left.any(promise => @due_tick(promise) == next and promise.earliest() > first) {
      waiting.push(next)
    }
  }

  (early, waiting)
}

// Returns when a timer would be due, if nothing more were counted and no timer fired.
fn Referee.due_tick(self, promise: Promise) -> Int? {
  if not promise.is_on_standby { return promise.latest() }
  from = max(promise.latest(), @clock + 1)
  horizon = max(from, @accepted().map(each => each.latest()).max() else 0)
  for span in from / @limit.span..=horizon / @limit.span + 1 {
    if @spare(promise.timer.program, @promises, span) > 0 { return max(from, span * @limit.span) }
  }

  none
}

// Returns what these uses add to the radio's bill, with the whole of the last one's tail.
fn Referee.cost_of_radio(self, times: [Int]) -> i128 {
  radio = @hardware.radio
  var cost: i128 = 0, off_after = @radio_off_after()
  for time in times {
    if time > off_after { cost += radio.start_energy }
    cost += radio.power * (i128(time) + radio.tail - max(off_after, time))
    off_after = i128(time) + radio.tail
  }

  cost
}

// Returns what it costs to wake at these times, and then to draw the least power until `end`.
fn Referee.cost_of_sleeps(self, wake_ups: [Int], end: Int) -> Int {
  var cost = 0, from = @clock
  for time in wake_ups { (cost, from) = (cost + @cheapest_sleep(time - from), time) }
  least_power = @hardware.depths.map(depth => depth.power).min() else panic("no depth")
  cost + least_power * (end - from)
}

// Returns the first tick after this one, and before `end`, at which a standby timer would be due.
fn Referee.first_due(self, end: Int?) -> Int? {
  last = try @promises.filter(each => each.is_on_standby).map(each => each.latest()).max()

  // With no accepted timers, the spans after this one are all alike.
  for tick in @clock + 1..(end else max(last, @clock) + 2 * @limit.span) {
    if not @due(@promises, tick).is_empty() { return tick }
  }

  none
}

fn Referee.check_sleep(edit self) {
  @early_for = none
  early = @early_wake_up()
  planned = early?.0 else @accepted().map(promise => promise.latest()).min()
  if @is_charging {
    expect @plan.wake_at == @promises.map(promise => promise.earliest()).min()
  } else if @first_due(planned) is some(tick) {
    expect @plan.wake_at == tick
  } else {
    expect @plan.wake_at == planned
    @early_for = early?.1
  }

  chosen = @hardware.depths[@plan.depth]
  wake_at = @plan.wake_at else {
    expect @hardware.depths.all(depth => chosen.power <= depth.power)
    as_deep = @hardware.depths.filter(depth => depth.power == chosen.power)
    expect as_deep.all(depth => chosen.wake_energy <= depth.wake_energy)
    return
  }

  expect wake_at > @clock and @accepted().all(promise => wake_at <= promise.latest())

  ticks = wake_at - @clock
  expect chosen.min_sleep <= ticks
  expect chosen.power * ticks + chosen.wake_energy == @cheapest_sleep(ticks)
}

// Counts a planned wake-up against the programs whose timers are due. If none is, it has to
// be one that catches the radio, for the chore that's due first.
fn Referee.count_alarm(edit self) {
  var due = @due(@promises, @clock)
  if due.is_empty() {
    expect @is_radio_on()
    chores = @accepted().filter(promise => promise.timer.uses_radio)
    due.push(chores.min_by(chore => chore.latest()) else panic("a wake-up for nothing"))
    expect chores.all(chore => chore.earliest() <= @clock or chore.earliest() > due[0].latest())
  }

  for program in Set.of(due.map(promise => promise.timer.program)) {
    @alarms.increment((program, @clock / @limit.span))
    expect (@alarms.get((program, @clock / @limit.span)) else 0) <= @ration_of(program)
  }
}

fn Referee.wait(edit self, ticks: Int) {
  for _ in 0..ticks {
    @tick()
    if @plan.wake_at == @clock {
      if not @is_charging { @count_alarm() }
      @follow(@phone.wake(@clock))
      expect not @plan.fire.is_empty()
    }
  }
}

fn Referee.timer_for(self, request: Request) -> Timer {
  earliest = max(@clock + request.delay - 5, 0)
  Timer {
    program: request.who,
    id: request.id,
    earliest,
    latest: earliest + request.width,
    period: request.period else 0,
    uses_radio: request.uses_radio,
  }
}

fn Referee.set(edit self, timer: Timer) {
  before = copy @phone
  plan = @phone.set_timer(timer) catch problem {
    expect @refusal(timer) == problem and is_unchanged(@phone, before)
    return
  }

  expect @refusal(timer) is none
  @promises.push(Promise { timer, rounds: 0 })
  @follow(plan)
}

fn Referee.offer(edit self, timer: Timer) {
  before = copy @phone
  offer = @phone.offer_timer(timer) catch problem {
    expect problem != :over_ration and @refusal(timer) == problem and is_unchanged(@phone, before)
    return
  }

  expect @refusal(timer) == if offer.is_on_standby { Problem.over_ration } else { none }
  @promises.push(Promise { timer, rounds: 0, is_on_standby: offer.is_on_standby })
  if offer.is_on_standby { @put_on_standby.push(timer.program) }
  @follow(offer.plan)
}

fn Referee.cancel(edit self, who: Who, id: Id) {
  if @promises.find_where(each => (each.timer.program, each.timer.id) == (who, id)) is some(at) {
    _ = @promises.remove(at)
    @plan = @phone.cancel(who, id)
    expect @plan.fire.is_empty()
    @check_sleep()
  } else {
    expect @phone.cancel(who, id) fails :no_such_timer
  }
}

fn Referee.ration(edit self, who: Who, wake_ups: u32) {
  if wake_ups < @ration_of(who) and @could_overdraw(who, wake_ups) {
    before = copy @phone
    expect @phone.set_ration(who, wake_ups) fails :ration_held
    expect is_unchanged(@phone, before)
  } else {
    @given.push((who, wake_ups))
    @plan = @phone.set_ration(who, wake_ups)
    expect @plan.fire.is_empty()
    @check_sleep()
  }
}

fn Referee.surprise(edit self, surprise: Surprise) {
  match surprise {
    :interrupt(who, uses_radio) =>
      @follow(@phone.interrupt(@clock, who, uses_radio), who, uses_radio)
    :charging(is_charging) => {
      @is_charging = is_charging
      @follow(@phone.set_charging(@clock, is_charging))
    }
  }
}

fn Referee.play(edit self, step: Step) {
  // A program can only run once the phone is awake.
  if step is :set(_) | :offer(_) | :cancel(_, _) | :ration(_, _) and @woke_at < @clock {
    @follow(@phone.wake(@clock))
  }

  match step {
    :set(request) => @set(@timer_for(request))
    :offer(request) => @offer(@timer_for(request))
    :cancel(who, id) => @cancel(who, id)
    :ration(who, wake_ups) => @ration(who, wake_ups)
    :wait(ticks) => @wait(ticks)
    :surprise(surprise) => @surprise(surprise)
    :coincidence(surprise) => {
      while @plan.wake_at is some(time) and @clock < time { @tick() }
      @surprise(surprise)
    }
    :oversleep(ticks) => {
      for _ in 0..ticks { @tick() }
      @has_overslept = true
      @follow(@phone.wake(@clock))
    }
  }

  @check_report()
}

fn Referee.check_report(self) {
  var bill = copy @bill
  bill.split(@unbilled_tail, @radio_users)

  report = @phone.report(@clock)
  var charged = [0; 4]
  for charge in report.charges { charged[charge.program] = charge.energy }
  expect charged == bill.owed and report.total == @spent and charged.sum() == @spent
  expect report.delays == [u32(0), 1, 2, 3].filter_map(who => @delays_of(who))
}

fn Referee.delays_of(self, who: u32) -> Delays? {
  standby = @put_on_standby.count(program => program == who)
  if standby == 0 { return none }
  late = @late_firings.count(program => program == who)
  own = @promises.filter(each => each.timer.program == who and each.is_on_standby)
  overdue = own.count(each => each.latest() < @clock)
  Delays { program: who, standby, late, overdue, longest_delay: @longest_delays[who] }
}

fn play_all(hardware: Device, limit: Ration, steps: [Step]) {
  var referee = Referee { hardware, limit, phone: Phone.new(hardware, limit) }
  for step in steps { referee.play(step) }
  referee.play(:wait(60))
}

// Generated lists are too short to use up a ration, and oversleeping excuses a late firing.
fn busy_workload(edit rng: random.Rng) -> List<Step> {
  var steps = List<Step>()
  for _ in 0..200 {
    who = Who(rng.below(4))
    id = Id(rng.below(6))
    uses_radio = rng.below(2) == 0
    period: Ticks? = if rng.below(6) == 0 { Ticks(15 + rng.below(46)) } else { none }
    (delay, width) = (Ticks(rng.below(61)), Ticks(rng.below(1 + rng.below(61))))
    surprise: Surprise = if rng.below(3) > 0 {
      :interrupt(who, uses_radio)
    } else {
      :charging(rng.below(3) == 0)
    }

    steps.push(match rng.below(43) {
      0..=21 => :set(Request { who, id, delay, width, period, uses_radio })
      22..=25 => :cancel(who, id)
      26..=36 => :wait(width)
      37..=39 => :surprise(surprise)
      else => :coincidence(surprise)
    })
  }

  steps
}

// The same, but two programs set all the timers, and most repeat after a whole number of spans.
fn grouped_workload(edit rng: random.Rng, span: Int) -> List<Step> {
  var steps = busy_workload(edit rng)
  for edit step in steps {
    match step {
      :set(request) if rng.below(4) > 0 => {
        period = span * (2 + rng.below(2))
        (who, width) = (Who(request.who % 2), Ticks(request.width % period))
        step = :set(Request { ..request, who, width, period: Ticks(period) })
      }
      :set(request) => step = :set(Request { ..request, who: Who(request.who % 2) })
      :cancel(who, id) => step = :cancel(Who(who % 2), id)
      else => {}
    }
  }

  steps
}

// Offers most of the timers that a workload sets, and now and then oversleeps.
fn with_offers(edit rng: random.Rng, take steps: List<Step>) -> List<Step> {
  for edit step in steps {
    match step {
      :set(request) if rng.below(4) > 0 => step = :offer(request)
      :wait(ticks) if rng.below(10) == 0 => step = :oversleep(ticks)
      else => {}
    }
  }

  steps
}

// Gives a program a small ration, which may be 0, after one step in four.
fn with_rations(edit rng: random.Rng, steps: [Step]) -> List<Step> {
  var mixed = List<Step>()
  for step in steps {
    mixed.push(step)
    if rng.below(4) == 0 { mixed.push(:ration(Who(rng.below(4)), u32(rng.below(6)))) }
  }

  mixed
}

// Its costs are close enough to each other that depths and early wake-ups are real choices.
fn small_device(edit rng: random.Rng) -> Device {
  var depths = List<Depth>()
  for at in 0..1 + rng.below(4) {
    (power, wake_energy) = (u32(rng.below(8)), u32(rng.below(50)))
    depths.push(Depth { power, wake_energy, min_sleep: u64(rng.below(1 + 10 * at)) })
  }

  (start_energy, power) = (u32(rng.below(100)), u32(rng.below(8)))
  Device { depths, radio: Radio { start_energy, power, tail: u64(rng.below(40)) } }
}

type Offering = no_workloads | half_of_workloads | all_workloads

// What to draw for a long, busy workload on a small device.
data Mix {
  // The range of the phone's ration.
  fewest_wake_ups: Int = 0,
  most_wake_ups: Int,
  has_groups: Bool = false,
  offers_in: Offering = :no_workloads,
  has_own_rations: Bool = false,
}

fn play_drawn(seed: u64, mix: Mix) {
  var rng = random.new(seed)
  hardware = small_device(edit rng)
  wake_ups = u32(mix.fewest_wake_ups + rng.below(mix.most_wake_ups - mix.fewest_wake_ups + 1))

  // A group's period is up to three spans, and has to fit in Ticks.
  span = 1 + rng.below(if mix.has_groups { 20 } else { 100 })
  var steps = if mix.has_groups {
    grouped_workload(edit rng, span)
  } else {
    busy_workload(edit rng)
  }

  has_offers = match mix.offers_in {
    :no_workloads => false
    :half_of_workloads => rng.below(2) == 0
    :all_workloads => true
  }

  if has_offers { steps = with_offers(edit rng, steps) }
  if mix.has_own_rations { steps = with_rations(edit rng, steps) }
  play_all(hardware, Ration { wake_ups, span }, steps)
}

test "any workload keeps every rule" (steps: List<Step>) {
  play_all(even_device, tight_ration, steps)
}

test "any device and ration keep every rule" (
  first: Depth,
  others: List<Depth>,
  radio: Radio,
  wake_ups: u32,
  span: Span,
  steps: List<Step>,
) {
  depths = [Depth { ..first, min_sleep: 0 }] + others
  play_all(Device { depths, radio }, Ration { wake_ups, span }, steps)
}

test "a long, busy workload keeps every rule" (seed: u64) {
  var rng = random.new(seed)
  play_all(even_device, tight_ration, busy_workload(edit rng))
}

test "a long, busy workload keeps every rule on other devices and rations" (seed: u64) {
  play_drawn(seed, Mix { most_wake_ups: 6 })
}

test "a long, busy workload keeps every rule when its timers form groups" (seed: u64) {
  play_drawn(seed, Mix { fewest_wake_ups: 1, most_wake_ups: 4, has_groups: true })
}

test "a long, busy workload keeps every rule when its timers are offered" (seed: u64) {
  play_drawn(seed, Mix { most_wake_ups: 4, offers_in: :all_workloads })
}

test "a long, busy workload keeps every rule when its timers are offered in groups" (seed: u64) {
  mix = Mix { fewest_wake_ups: 1, most_wake_ups: 3, has_groups: true, offers_in: :all_workloads }
  play_drawn(seed, mix)
}

test "a long, busy workload keeps every rule when programs have their own rations" (seed: u64) {
  play_drawn(seed, Mix { most_wake_ups: 4, offers_in: :half_of_workloads, has_own_rations: true })
}

test "a long, busy workload keeps every rule when groups of timers have their own rations" (
  seed: u64,
) {
  mix = Mix {
    most_wake_ups: 3,
    has_groups: true,
    offers_in: :half_of_workloads,
    has_own_rations: true,
  }

  play_drawn(seed, mix)
}
