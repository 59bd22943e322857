import ./timers { Timer }

type Ticks = Int where 0 <= it <= 30
type Few = u32 where it <= 4
data Window { earliest: Ticks, width: Ticks, gap: Ticks?, uses_radio: Bool }

// A repeating one leaves `gap` ticks between its windows.
fn Window.timer(self) -> Waiting {
  period = if @gap is some(gap) { @width + 1 + gap } else { 0 }
  latest = @earliest + @width
  Waiting(Timer { program: 1, id: 0, earliest: @earliest, latest, period, uses_radio: @uses_radio })
}

test "the walk finds the first tick that has a wake-up to spare" (
  windows: List<Window>,
  wake_ups: Few,
  used: Few,
  span: Ticks,
  from: Ticks,
) {
  var rationer = Rationer(Ration { wake_ups, span: 1 + span })
  for _ in 0..used { rationer.count(0, Set<Program>.of([1]), none) }
  own = windows.map(window => window.timer())

  // The spans after those of the deadlines are all alike.
  var expected: Int? = none
  for tick in reverse from..100 {
    if rationer.has_spare(1, own, tick) { expected = tick }
  }

  expect rationer.first_spare(1, own, from) == expected
}
