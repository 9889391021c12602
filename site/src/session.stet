// The page's state: the game in hand, the clock that drives it, and what's kept between visits.
import storage
import ./cues { body_sound, cues_for }
import ./game { Game }
import ./memory { Memory }
import ./pattern { Sound }
import ./settings { Settings }
import ./speaker { Speaker }

// After a gap this long between frames, she can't have been following.
const longest_gap_ms = 1000

// Sounds are scheduled this far ahead, so that a slow frame doesn't disturb the beat.
const lookahead_ms = 150

const pose_time = 170ms

pub var game: Game? = none
pub var now = 0

// The sound that she has just made, for as long as it takes to see.
pub var your_sound: Sound? = none
var scheduled_until = 0

live saved_memory = storage.slot("memory", Memory {})
live saved_settings = storage.slot("settings", Settings {})

pub live memory = @saved_memory.value
pub live settings = @saved_settings.value
pub live is_playing = @game?.status == some(:playing)
pub live is_paused = @game?.status is some(:paused | :waiting)

// Events and frames are stamped on the same clock, in milliseconds.
fn to_ms(time_stamp: F64) -> Int {
  time_stamp.round().to_int() else panic("a time isn't a number")
}

fn set_clock(time_stamp: F64) {
  Speaker.wake()
  @now = to_ms(time_stamp)
  @scheduled_until = @now
}

pub fn start(time_stamp: F64) {
  set_clock(time_stamp)
  @game = Game(@settings, Random.below(1 << 32), @now)
}

pub fn pause() {
  if edit @game is some(game) { game.pause() }
}

pub fn resume(time_stamp: F64) {
  set_clock(time_stamp)
  now_ms = @now
  if edit @game is some(game) { game.resume(now_ms) }
}

pub fn forget() { @saved_memory.set(Memory {}) }

// A tap is timed by its event and not by its handler, so a busy page doesn't make her late.
pub fn tap(sound: Sound, time_stamp: F64) {
  Speaker.wake()
  Speaker.play_now(body_sound(sound, :you, to_ms(time_stamp)))
  strike_pose(sound)
  if edit @game is some(game) { game.tap(sound, to_ms(time_stamp)) }
}

action strike_pose(sound: Sound) {
  restart if running

  @your_sound = sound
  await sleep(pose_time)
  @your_sound = none
}

task keep_time {
  run while @is_playing

  loop {
    frame = to_ms(await Window.next_frame())
    if frame - @now > longest_gap_ms { return pause() }
    @now = frame
    schedule_sounds()
    if @is_playing and @game is some(game) and frame >= game.turn.ends_at() { finish_turn() }
  }
}

fn schedule_sounds() {
  current = @game else return
  until = min(@now + lookahead_ms, current.turn.ends_at())
  for cue in cues_for(current) {
    if @scheduled_until < cue.at <= until { Speaker.play(cue) }
  }

  @scheduled_until = until
}

fn finish_turn() {
  remembered = @memory
  settled = if edit @game is some(game) { game.finish_turn(remembered) } else { none }
  round = settled else return

  // A slip elsewhere in the bar says nothing about her ear for this kind of change.
  if round.verdict == :slipped { return }
  @saved_memory.change(it => it.record(round.kind, round.verdict == :caught))
}

// Her keys can't reach a window that she has left.
task pause_when_away {
  loop {
    await Window.wait_for(["blur", "visibilitychange"])
    pause()
  }
}
