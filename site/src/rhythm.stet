// The rhythms in the car. Time is counted in whole ticks, so two rhythms either strike together or
// they don't, and nothing depends on a tolerance.

pub const ticks_per_second = 20
pub const ms_per_tick = 1000 / ticks_per_second

// The lead-in to each light is this long, so that everything can swing down to its first strike.
pub const longest_period = 50

pub type Period = Int where 1 <= it <= longest_period

// Something that first strikes at the tick `offset`, and then once in each period.
pub data Rhythm { period: Period, offset: Int } where 0 <= offset < period

// The rhythm with this period that has a strike at `tick`.
pub fn Rhythm.through(tick: Size, period: Period) -> Rhythm {
  claim result.period == period and result.strikes_at(tick)

  Rhythm { period, offset: tick % period }
}

pub fn Rhythm.strikes_at(self, tick: Int) -> Bool {
  claim result == (tick >= @offset and (tick - @offset) % @period == 0)

  tick >= 0 and tick % @period == @offset
}

// Its strikes in order, up to and including the tick `last`.
pub fn Rhythm.strikes_until(self, last: Int) -> List<Int> {
  claim every tick in result { tick <= last and @strikes_at(tick) }
  claim every tick in 0..=last {
    if @strikes_at(tick) { result.has(tick) }
  }

  var ticks = List<Int>()
  for tick in 0..=last {
    if @strikes_at(tick) { ticks.push(tick) }
  }

  ticks
}

pub table Part | label: Str {
  wipers       | "Wipers"
  signal       | "Signal"
  dog          | "Dog"
}

// All that's running at one light. The dog only rides along for some of them.
pub data Rhythms { wipers: Rhythm, signal: Rhythm, dog: Rhythm? = none }

pub fn Rhythms.parts(self) -> List<(Part, Rhythm)> {
  claim result.size == if @dog is none { 2 } else { 3 }
  claim result[0] == (Part.wipers, @wipers) and result[1] == (Part.signal, @signal)
  claim if @dog is some(dog) { result[2] == (Part.dog, dog) }

  var parts: List<(Part, Rhythm)> = [(Part.wipers, @wipers), (Part.signal, @signal)]
  if @dog is some(dog) { parts.push((Part.dog, dog)) }
  parts
}

// Whether every one of them strikes at this tick. Two out of three isn't a meeting.
pub fn Rhythms.meet_at(self, tick: Int) -> Bool {
  claim result == every part in @parts() { part.1.strikes_at(tick) }

  if @dog is some(dog) and not dog.strikes_at(tick) { return false }
  @wipers.strikes_at(tick) and @signal.strikes_at(tick)
}
