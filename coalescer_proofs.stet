// Why each call keeps every program within its ration.

part of coalescer

// Says that all that the waiting timers could cause fits in what the wake-ups so far have left of
// the ration. They have left nothing if it has since been lowered below their number.
spec fn Phone.has_room(self, program: Program, span: Span, waiting: [Waiting], extra: Int) -> Bool {
  held_by(timers_of(program, waiting), span) + extra
    <= max(@rationer.ration_of(program) - @past_wake_ups(program, span), 0)
}

spec fn Phone.has_room_for_all(self) -> Bool {
  every program: Program {
    every span: Span {
      if @rationer.ration.has_span(span) {
        @has_room(program, span, @waiting, Int(is_early_for(@planned, program, span)))
      }
    }
  }
}

// Says that the rationer has missed no wake-up in a span that timers can still be set in.
spec fn Phone.has_counted_past(self) -> Bool {
  every program: Program {
    every span: Span {
      if @rationer.ration.has_span(span) and @meter.now < span.end {
        @past_wake_ups(program, span)
          <= @rationer.counted_for_timers(program, span)
          <= @rationer.counted(program, span)
      }
    }
  }
}

// A ration that can be given has room for the program's accepted timers.
proof fn new_ration_has_room(phone: Phone, program: Program, wake_ups: u32) {
  require phone.rationer.can_give(program, wake_ups, phone.waiting)

  spec own = timers_of(program, phone.waiting)
  claim every span: Span {
    if phone.rationer.ration.has_span(span) {
      held_by(own, span) <= max(wake_ups - phone.past_wake_ups(program, span), 0)
    }
  } by {
    if every timer in own { timer.latest() >= span.end } {
      ration.later_timers_hold_nothing(own, span)
    }
  }
}

// What's still waiting after a call fits in every ration, beside the wake-up that the call reports.
proof fn step_leaves_room(phone: Phone, now: Time, event: Event, has_radio: Bool, left: [Waiting]) {
  require now >= phone.meter.now
  require if event is :new_timer(timer) {
    now == phone.meter.now
      and timer.latest() >= now
      and (timer.is_on_standby or phone.can_afford(timer))
      and has_radio
        == (phone.meter.is_charging or phone.has_radio_for(phone.waiting + [timer], now))
      and left == left_after(phone.waiting + [timer], now, has_radio)
  } else {
    (has_radio or not has_due_chore(phone.waiting, now))
      and left == left_after(phone.waiting, now, has_radio)
  }

  claim every program: Program {
    every span: Span {
      is_used = now > phone.meter.now and phone.as_woken_at(now).is_for(program, span)
      if phone.rationer.ration.has_span(span) { phone.has_room(program, span, left, Int(is_used)) }
    }
  } by {
    if phone.rationer.ration.has_span(span) {
      if event is :new_timer(timer) {
        if timer.is_on_standby {
          // It holds nothing, so adding it takes no room.
          ration.other_spans_hold_no_more(phone.waiting, timer, program, span)
          ration.waking_releases(
            phone.rationer.ration,
            phone.waiting + [timer],
            now,
            has_radio,
            program,
            span,
          )
        } else {
          new_timer_fits(phone, timer, has_radio, program, span)
        }
      } else {
        wake_up_was_held(phone, now, has_radio, program, span)
      }
    }
  }
}

// A wake-up for a program uses up one that its timers held, that its plan had set aside, or that
// it had to spare.
proof fn wake_up_was_held(phone: Phone, now: Time, has_radio: Bool, program: Program, span: Span) {
  require phone.rationer.ration.has_span(span)
  require now >= phone.meter.now, has_radio or not has_due_chore(phone.waiting, now)
  claim phone.has_room(
    program,
    span,
    left_after(phone.waiting, now, has_radio),
    Int(phone.as_woken_at(now).is_for(program, span)),
  )

  ration.waking_releases(phone.rationer.ration, phone.waiting, now, has_radio, program, span)
}

// What's left of an accepted timer fits in the spans that it can be due in, and leaves the others
// as they were.
proof fn new_timer_fits(
  phone: Phone,
  timer: Waiting,
  has_radio: Bool,
  program: Program,
  span: Span,
) {
  require phone.rationer.ration.has_span(span),
    not timer.is_on_standby,
    phone.can_afford(timer),
    timer.latest() >= phone.meter.now
  require has_radio
    == (phone.meter.is_charging or phone.has_radio_for(phone.waiting + [timer], phone.meter.now))
  claim phone.has_room(
    program,
    span,
    left_after(phone.waiting + [timer], phone.meter.now, has_radio),
    0,
  )

  now = phone.meter.now
  if timer.remainder(now, has_radio) is some(rest) {
    prove rest.latest() > now

    // The ration was checked with `rest` in place of the timer, and the call leaves the same of
    // both.
    prove left_after(phone.waiting + [timer], now, has_radio)
      == left_after(phone.waiting + [rest], now, has_radio)
    ration.waking_releases(
      phone.rationer.ration,
      phone.waiting + [rest],
      now,
      has_radio,
      program,
      span,
    )
    if rest.program == program and can_be_due_in(rest, span) {
      prove phone.rationer.left_for(program, phone.waiting + [rest], span) >= 0
    } else {
      ration.other_spans_hold_no_more(phone.waiting, rest, program, span)
    }

    prove phone.has_room(program, span, phone.waiting + [rest], 0)
  } else {
    ration.waking_releases(phone.rationer.ration, phone.waiting, now, has_radio, program, span)
  }
}
