// The clock of the race that follows the last edit. It counts in ticks.
import ../board/scene { tick_at }
import ./game

// The clock has a few ticks to spare at each end, for a pause and for the paint to settle.
const start = -5.0
const settling_ticks = 3

const ticks_a_second = 8.0
const most_seconds = 8.0

pub var clock = start
pub var is_running = false

// Whether the race has been seen to its end, so that the result can be told.
pub var is_decided = false

pub live tick = tick_at(@clock).clamp(-1, game.fill.last_tick)
live end = F64(game.fill.last_tick + settling_ticks)

task follow_duel {
  restart on game.duel

  @is_decided = false
  @clock = start
  @is_running = false
  if game.duel.is_over() { replay() }
}

task run_clock {
  run while @is_running

  var last_frame = await Window.next_frame()
  while @clock < @end {
    now = await Window.next_frame()

    // A hidden tab gets no frames, so a long gap counts as a short one.
    seconds = min(now - last_frame, 100.0) / 1000.0
    last_frame = now
    @clock += seconds * max(ticks_a_second, @end / most_seconds)
  }

  finish()
}

pub fn replay() {
  @clock = start
  @is_running = true
}

pub fn finish() {
  @clock = @end
  @is_decided = true
  @is_running = false
}

pub fn seek(tick: Int) {
  @is_running = false
  @clock = if tick >= game.fill.last_tick { @end } else { F64(tick) }
}
