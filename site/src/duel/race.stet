// The clock of the race that follows the last edit. It counts in ticks.
import ../board/scene { tick_at }
import ../rules/link { DuelId }
import ./game
import ./home

// The clock has a few ticks to spare at each end, for a pause and for the paint to settle.
const start = -5.0
const settling_ticks = 3

const ticks_a_second = 8.0
const most_seconds = 8.0

// `is_decided` says that the race has been seen to its end, so that the result can be told.
data Race { clock: F64 = start, is_running: Bool = true, is_decided: Bool = false }

// Each duel keeps its place in its race while another is shown. The Duel screen's has no id.
var races = Map<DuelId?, Race>()
live id = game.by_link?.id
live race = @races.get(@id) else Race {}

pub live clock = @race.clock
pub live is_decided = @race.is_decided

pub live tick = tick_at(@clock).clamp(-1, game.fill.last_tick)
live end = F64(game.fill.last_tick + settling_ticks)

// A duel by link never changes once it's over, but the Duel screen's gives way to the next.
task follow_duel {
  restart on home.duel

  _ = @races.swap_remove(none)
}

task run_clock {
  run while game.duel.is_over() and @race.is_running
  restart on @id

  var last_frame = await Window.next_frame()
  while @clock < @end {
    now = await Window.next_frame()

    // A hidden tab gets no frames, so a long gap counts as a short one.
    seconds = min(now - last_frame, 100.0) / 1000.0
    last_frame = now
    wind_to(@clock + seconds * max(ticks_a_second, @end / most_seconds), is_running: true)
  }

  finish()
}

fn wind_to(clock: F64, is_running: Bool) { @races[@id] = Race { ..@race, clock, is_running } }

pub fn replay() { wind_to(start, is_running: true) }

pub fn finish() {
  @races[@id] = Race { clock: @end, is_running: false, is_decided: true }
}

pub fn seek(tick: Int) {
  wind_to(if tick >= game.fill.last_tick { @end } else { F64(tick) }, is_running: false)
}
