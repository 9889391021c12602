// The page's state: the game and the practice in hand, the clock that drives them, and what's kept
// between visits.
import storage
import ./activity { Activity }
import ./cues { Cue, body_sound, practice_cues }
import ./delay { Delay }
import ./game { Game }
import ./memory { Memory }
import ./misses { Miss, Misses, miss_in, read_misses }
import ./pattern { Sound }
import ./practice { Practice }
import ./scene { Scene }
import ./settings { Settings }
import ./speaker { Speaker }
import ./story { Replay, Version, story_of }
import ./timing { Timing }

// After a gap this long between frames, she can't have been following.
const longest_gap_ms = 1000

// The speaker needs this much warning to start a sound on time.
const warning_ms = 150

// Sounds are scheduled this far ahead, so that no gap that the game plays through makes one late.
const lookahead_ms = longest_gap_ms + warning_ms

const pose_time = 170ms

pub var game: Game? = none

// There's never one while the game is playing.
var practice: Practice? = none

// The versions that she has asked to hear again. There's never one while either is playing.
pub var replay: Replay? = none
pub var now = 0

// The sound that she has just made, for as long as it takes to see.
pub var your_sound: Sound? = none

// Her turn can end sooner than it was scheduled to. The ticks that were sent past its end are still
// right, but the next turn's other cues have yet to be sent, so the two are counted apart.
var scheduled_until = 0
var ticked_until = 0

live saved_memory = storage.slot("memory", Memory {})
live saved_delay = storage.slot("delay", Delay {}, on.outside_change: use_saved_delay())

live saved_misses =
  storage.slot("misses", Misses(), from_text: read_misses, on.outside_change: follow_list())

live saved_settings = storage.slot("settings", Settings {})

pub live memory = @saved_memory.value
pub live to_practice = @saved_misses.value.entries
pub live settings = @saved_settings.value

pub live has_something_to_forget =
  not @memory.catches.is_empty() or @saved_delay.value != Delay {} or not @to_practice.is_empty()

pub live story: List<Version> = if @game is some(game) { story_of(game) } else { [] }

// What the yard and the caption show. A practice takes the game's place, and keeps it once it's
// over, to tell her so.
pub live on_show: Activity? = if @practice is some(practice) {
  :practice(practice)
} else {
  the_game()
}

// What she would pause or carry on. That's the one on show, unless it's a practice that's over.
pub live in_hand: Activity? = if @is_practice_over { the_game() } else { @on_show }

fn the_game() -> Activity? { @game.map(game => Activity.game(game)) }

pub live is_practice_over = @practice?.status == some(:over)
pub live is_practicing = @in_hand is some(:practice(_))
pub live is_playing = @in_hand?.status() == some(:playing)
pub live is_paused = @in_hand?.status() is some(:paused | :waiting)
pub live is_game_playing = @is_playing and not @is_practicing
pub live is_running = @is_playing or @replay is not none

pub live scene: Scene? = @on_show?.scene()

// The panels then show no version at all, since any of them may be one of the two, or close to it.
pub live is_secret = @in_hand is some(:practice(practice)) and practice.is_secret()

// Takes back the sounds that have been scheduled. A practice's last bells outlast the clock.
fn hush() {
  if @is_running or @is_practice_over { Speaker.hush() }
}

fn set_clock(time_stamp: F64) {
  Speaker.wake()
  hush()
  @replay = none
  @now = Timing.of_event(time_stamp)
  @scheduled_until = @now
  @ticked_until = @now
}

pub fn start(time_stamp: F64) {
  set_clock(time_stamp)
  @practice = none
  @game = Game(@settings, Random.below(1 << 32), @now, delay: @saved_delay.value)
}

pub fn start_practice(miss: Miss, time_stamp: F64) {
  if @is_game_playing { return }
  set_clock(time_stamp)
  @practice = Practice(miss, @now, delay: @saved_delay.value)

  // On a phone, the list is far below the yard.
  Window.scroll("html", 0, 0)
}

pub fn stop_practice() {
  if @practice is none { return }
  pause()
  @practice = none
}

pub fn pause() {
  hush()
  @replay = none
  if edit @practice is some(practice) { practice.pause() }
  if edit @game is some(game) { game.pause() }
}

pub fn resume(time_stamp: F64) {
  set_clock(time_stamp)
  now_ms = @now
  if @is_practicing {
    if edit @practice is some(practice) { practice.resume(now_ms) }
  } else {
    @practice = none
    if edit @game is some(game) { game.resume(now_ms) }
  }
}

pub fn play_back(versions: [Version], time_stamp: F64) {
  if @is_playing or versions.is_empty() { return }
  slot_ms = (@game else return).turn.pace.slot_ms
  set_clock(time_stamp)
  @replay = Replay { versions, starts_at: @now + warning_ms, slot_ms }
  schedule_ahead()
}

pub fn choose(chosen: Settings) { @saved_settings.set(chosen) }

pub fn forget() {
  stop_practice()
  @saved_memory.set(Memory {})
  @saved_misses.set(Misses())
  @saved_delay.set(Delay {})
  use_saved_delay()
}

// Another tab may have started afresh, or taken this entry off the list.
fn follow_list() {
  if @practice is some(practice) and not @saved_misses.value.has(practice.miss) { stop_practice() }
}

// The game and the practice each have their own copy, which they would otherwise go on using.
fn use_saved_delay() {
  saved = @saved_delay.value
  if edit @game is some(game) { game.set_delay(saved) }
  if edit @practice is some(practice) { practice.set_delay(saved) }
}

// A tap is timed by its event and not by its handler, so a busy page doesn't make her late.
pub fn tap(sound: Sound, time_stamp: F64) {
  at = Timing.of_event(time_stamp)
  Speaker.wake()
  Speaker.play_now(body_sound(sound, :you, at))
  strike_pose(sound)
  if edit @game is some(game) { game.tap(sound, at) }
  if edit @practice is some(practice) { practice.tap(sound, at) }
}

action strike_pose(sound: Sound) {
  restart if running

  @your_sound = sound
  await sleep(pose_time)
  @your_sound = none
}

task keep_time {
  run while @is_running

  loop {
    frame = Timing.of_frame(await Window.next_frame())
    if frame - @now > longest_gap_ms { pause() } else { advance_to(frame) }
  }
}

fn advance_to(frame: Int) {
  @now = frame
  if @replay is some(replay) {
    if frame >= replay.ends_at() { @replay = none }
  } else if @is_playing and @in_hand is some(activity) and frame >= activity.turn().ends_at() {
    @scheduled_until = activity.turn().ends_at()
    if @is_practicing { finish_practice_turn() } else { finish_game_turn() }
  }

  // A new turn is scheduled in the frame that begins it. A child's lead-in is at least as long as
  // the longest gap, so that's soon enough for her bar.
  schedule_ahead()
}

fn schedule_ahead() {
  if @replay is some(replay) {
    schedule(replay.cues(), replay.ends_at())
  } else if @is_playing and @in_hand is some(activity) {
    schedule(activity.cues(), activity.turn().ends_at())
  }
}

// Sends the speaker the cues that are nearly due, each of them once.
fn schedule(cues: [Cue], ends_at: Int) {
  until = min(@now + lookahead_ms, ends_at)
  for cue in cues {
    sent_until = if cue.voice == :tick { @ticked_until } else { @scheduled_until }
    if sent_until < cue.at <= until { Speaker.play(cue) }
  }

  // A frame can be stamped a little before the click that it follows.
  @scheduled_until = max(@scheduled_until, until)
  @ticked_until = max(@ticked_until, until)
}

fn finish_game_turn() {
  remembered = @memory
  settled = if edit @game is some(game) { game.finish_turn(remembered) } else { none }
  if @game?.delay is some(delay) and delay != @saved_delay.value { @saved_delay.set(delay) }
  round = settled else return
  missed = if @game is some(game) { miss_in(game, round) } else { none }
  if missed is some(miss) { @saved_misses.change(it => it.add(miss)) }

  // A slip elsewhere in the bar says nothing about her ear for this kind of change.
  if round.verdict == :slipped { return }
  @saved_memory.change(it => it.record(round.kind, round.verdict == :caught))
}

fn finish_practice_turn() {
  if edit @practice is some(practice) { practice.finish_turn() }
  if @practice is some(practice) and practice.status == :over {
    learned = practice.miss
    @saved_misses.change(it => it.remove(learned))

    // The clock stops here, so the bells for her catch are all sent now.
    for cue in practice_cues(practice) {
      if cue.voice == :bell { Speaker.play(cue) }
    }
  }
}

task pause_when_away {
  loop {
    await wait_until_away()
    pause()
  }
}

// Her keys can't reach a window that she has left, whether it's hidden or has only lost the focus.
fn wait_until_away() {
  claim Window.wait_for called
  claim before Window.wait_for(events) { events.has("blur") and events.has("visibilitychange") }

  await Window.wait_for(["blur", "visibilitychange"])
}
