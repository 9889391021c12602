// The page's state: the game, the practice and the playback, and what she and the clock do to them.
import ./activity { Activity }
import ./clock
import ./cues { body_sound, practice_cues }
import ./game { Game }
import ./misses { Miss }
import ./pattern { Sound }
import ./practice { Practice }
import ./saved
import ./scene { Scene }
import ./schedule { warning_ms }
import ./speaker { Speaker }
import ./story { Replay, Version, story_of }
import ./timing { Timing }

const pose_time = 170ms

pub var game: Game? = none

// There's never one while the game is playing.
var practice: Practice? = none

// The versions that she has asked to hear again. There's never one while either is playing.
pub var replay: Replay? = none

// The sound that she has just made, for as long as it takes to see.
pub var your_sound: Sound? = none

pub live story: List<Version> = if @game is some(game) { story_of(game) } else { [] }

// What the yard and the caption show. A practice takes the game's place, and keeps it once it's
// over, to tell her so.
pub live on_show: Activity? = if @practice is some(practice) {
  :practice(practice)
} else {
  the_game()
}

// What she would pause or carry on. That's the one on show, unless it's a practice that's over.
pub live in_hand: Activity? = if @is_practice_over { the_game() } else { @on_show }

fn the_game() -> Activity? { @game.map(game => Activity.game(game)) }

pub live is_practice_over = @practice?.status == some(:over)
pub live is_practicing = @in_hand is some(:practice(_))
pub live is_playing = @in_hand?.status() == some(:playing)
pub live is_paused = @in_hand?.status() is some(:paused | :waiting)
pub live is_game_playing = @is_playing and not @is_practicing
pub live is_running = @is_playing or @replay is not none

pub live scene: Scene? = @on_show?.scene()

// The panels then show no version at all, since any of them may be one of the two, or close to it.
pub live is_secret = @in_hand is some(:practice(practice)) and practice.is_secret()

// Takes back the sounds that have been scheduled. A practice's last bells outlast the clock.
fn hush() {
  if @is_running or @is_practice_over { Speaker.hush() }
}

// Whatever plays next begins at her press, in place of anything that was playing.
fn begin_at_press(time_stamp: F64) {
  Speaker.wake()
  hush()
  @replay = none
  clock.move_to_event(time_stamp)
  schedule.restart()
}

pub fn start(time_stamp: F64) {
  begin_at_press(time_stamp)
  @practice = none
  @game = Game(saved.settings, Random.below(1 << 32), clock.now, delay: saved.delay)
}

pub fn start_practice(miss: Miss, time_stamp: F64) {
  if @is_game_playing { return }
  begin_at_press(time_stamp)
  @practice = Practice(miss, clock.now, delay: saved.delay)

  // On a phone, the list is far below the yard.
  Window.scroll("html", 0, 0)
}

pub fn stop_practice() {
  if @practice is none { return }
  pause()
  @practice = none
}

pub fn pause() {
  hush()
  @replay = none
  if edit @practice is some(practice) { practice.pause() }
  if edit @game is some(game) { game.pause() }
}

pub fn resume(time_stamp: F64) {
  begin_at_press(time_stamp)
  if @is_practicing {
    if edit @practice is some(practice) { practice.resume(clock.now) }
  } else {
    @practice = none
    if edit @game is some(game) { game.resume(clock.now) }
  }
}

pub fn play_back(versions: [Version], time_stamp: F64) {
  if @is_playing or versions.is_empty() { return }
  slot_ms = (@game else return).turn.slot_ms()
  begin_at_press(time_stamp)
  @replay = Replay { versions, starts_at: clock.now + warning_ms, slot_ms }
  schedule_ahead()
}

pub fn forget() {
  stop_practice()
  saved.forget()
  follow_saved_delay()
}

// Another tab may have started afresh, or taken this entry off the list.
pub fn follow_saved_misses() {
  if @practice is some(practice) and not saved.misses.has(practice.miss) { stop_practice() }
}

// The game and the practice each have their own copy, which they would otherwise go on using.
pub fn follow_saved_delay() {
  delay = saved.delay
  if edit @game is some(game) { game.set_delay(delay) }
  if edit @practice is some(practice) { practice.set_delay(delay) }
}

// A tap is timed by its event and not by its handler, so a busy page doesn't make her late.
pub fn tap(sound: Sound, time_stamp: F64) {
  at = Timing.of_event(time_stamp)
  Speaker.wake()
  Speaker.play_now(body_sound(sound, :you, at))
  strike_pose(sound)
  if edit @game is some(game) { game.tap(sound, at) }
  if edit @practice is some(practice) { practice.tap(sound, at) }
}

action strike_pose(sound: Sound) {
  restart if running

  @your_sound = sound
  await sleep(pose_time)
  @your_sound = none
}

task keep_time {
  run while @is_running

  loop {
    if clock.move_to_frame(await Window.next_frame()) { keep_up() } else { pause() }
  }
}

task pause_when_away {
  loop {
    await clock.wait_until_away()
    pause()
  }
}

fn keep_up() {
  if @replay is some(replay) {
    if clock.now >= replay.ends_at() { @replay = none }
  } else if @is_playing and @in_hand is some(activity) and clock.now >= activity.turn().ends_at() {
    schedule.begin_turn(activity.turn().ends_at())
    if @is_practicing { finish_practice_turn() } else { finish_game_turn() }
  }

  // A new turn is scheduled in the frame that begins it. A child's lead-in is at least as long as
  // the longest gap, so that's soon enough for her bar.
  schedule_ahead()
}

fn schedule_ahead() {
  if @replay is some(replay) {
    schedule.send_nearly_due(replay.cues(), replay.ends_at())
  } else if @is_playing and @in_hand is some(activity) {
    schedule.send_nearly_due(activity.cues(), activity.turn().ends_at())
  }
}

fn finish_game_turn() {
  memory = saved.memory
  settled = if edit @game is some(game) { game.finish_turn(memory) } else { none }
  if @game is some(game) {
    saved.set_delay(game.delay)
    if settled is some(round) { saved.record_round(game, round) }
  }
}

fn finish_practice_turn() {
  if edit @practice is some(practice) { practice.finish_turn() }
  if @is_practice_over and @practice is some(practice) {
    saved.remove_miss(practice.miss)
    schedule.send_all_bells(practice_cues(practice))
  }
}
