import ./fixtures { at_first_repeat, play_in_game, read_taps, tap_in_game, taps_on_count }
import ./pattern { Pattern, change_between, changes_to, from_letters, sound_count }
import ./settings { Bar, Pace }
import ./verdict { OfferVerdict }

fn skip_to_her_turn(edit game: Game) {
  while game.status == :playing and not game.turn.part.is_played_by_you() {
    _ = game.finish_turn(Memory {})
  }
}

fn answer(edit game: Game, pattern: [Sound?], delay: Int = 0) {
  play_in_game(edit game, pattern, delay: delay)
  _ = game.finish_turn(Memory {})
}

// She makes these taps, written as in "S0 C640". The result is when her verdict comes.
fn answer_with(edit game: Game, taps: Str) -> Int {
  start = game.turn.bar_starts_at()
  tap_in_game(edit game, read_taps(taps))
  _ = game.finish_turn(Memory {})
  game.turn.starts_at - start
}

// She taps on the last `beats` beats of the count.
fn tap_count(edit game: Game, beats: Size, delay: Int, sound: Sound = :clap) {
  tap_in_game(edit game, taps_on_count(sound, beats, game.turn.slot_ms(), delay))
}

// Her turn to play `part`, when Theo has just made `letters`. He made it from `before`, or else by
// changing its first slot. If she has a `measured` delay, it's from a repeat that she has played.
fn her_turn(
  part: Part,
  letters: Str,
  before: Str? = none,
  pace: Pace = :skip,
  measured: Int? = some(0),
) -> Game {
  bar = Bar.all.first_where(it => it.slots == letters.size) else panic("no such bar")
  var game = at_first_repeat(settings: Settings { pace, bar })
  repeated = if measured is none { game.chain.opening } else { game.chain.latest() }
  answer(edit game, repeated, delay: measured else 0)
  skip_to_her_turn(edit game)
  expect game.delay.measured == measured

  first = if letters.starts_with("C") { "S" } else { "C" }
  earlier = from_letters(before else "{first}{letters[1..]}")
  game.chain = Chain(earlier)
  game.chain.pass_on(:theo, change_between(earlier, from_letters(letters)) else panic("no change"))
  game.turn.part = part
  game
}

// --- The order of play ---

fn varied(pattern: [Sound?], pick: Int) -> Pattern {
  changes = changes_to(pattern)
  changes[pick % changes.size].applied_to(pattern)
}

test "a player who's always late by the same amount catches and changes all six" (seed: u8) {
  delay = each(0, 160, 700)
  var game = at_first_repeat(seed, settings: Settings { bar: each(Bar.short, Bar.long) })
  while game.status == :playing {
    answer(edit game, game.chain.latest(), delay: delay)
    skip_to_her_turn(edit game)
    hers = varied(game.chain.latest(), Int(seed) * 7 + game.rounds.size)
    answer(edit game, hers, delay: delay)
    expect game.chain.latest() == hers
    skip_to_her_turn(edit game)
  }

  expect game.status == :over and game.delay.measured == delay
  expect game.catches() == 6 and game.changes_of_yours() == 6
}

test "playing the version before is a miss, and the child then plays hers again" (seed: u8) {
  var game = at_first_repeat(seed)
  play_in_game(edit game, game.chain.opening)
  kind = game.chain.links[0].change.kind()
  expect game.finish_turn(Memory {}) == Round { link: 0, kind, verdict: :missed }
  _ = game.finish_turn(Memory {})
  expect game.turn.part == :reminder and game.child == :theo
}

test "an offer with no change gets one more try, and then the pattern goes on as it was" {
  var game = at_first_repeat()
  latest = game.chain.latest()
  answer(edit game, latest)
  for _ in 0..2 {
    skip_to_her_turn(edit game)
    expect game.turn.part == :offer
    answer(edit game, latest, delay: 300)
    expect game.turn.part is :answer(_, :unchanged)
  }

  skip_to_her_turn(edit game)
  expect game.turn.part == :repeat and game.chain.before(1) == latest
  expect game.changes_of_yours() == 0
}

test "in every round she has two tries at an offer, and the children go round in order" (seed: u8) {
  var game = at_first_repeat(seed), offers = List.filled(6, 0)
  while game.status == :playing {
    if game.turn.part == :offer { offers[game.rounds.size - 1] += 1 }
    answer(edit game, game.chain.latest())
  }

  expect offers == [2, 2, 2, 2, 2, 2]
  ring = [Player.theo, :ada, :kofi, :yuki, :mina]
  for index, link in game.chain.links { expect link.author == ring[index % 5] }
}

test "a child who finds the handkerchief repeats the pattern, and then changes it herself" {
  var finds = 0
  for seed in 0..10 {
    var game = Game(Settings {}, seed, 0)
    while game.status == :playing {
      (part, finder, links) = (game.turn.part, game.child, game.chain.links.size)
      answer(edit game, game.chain.latest())
      if part != :echo { continue }
      finds += 1
      expect game.chain.links.size == links + 1 and game.chain.links[links].author == finder
    }
  }

  expect finds >= 10
}

// --- Pauses and silent bars ---

test "a pause drops a half-played bar, and hears no taps" {
  var game = at_first_repeat()
  game.tap(:clap, game.turn.bar_starts_at())
  game.pause()
  game.tap(:stamp, game.turn.bar_starts_at() + 320)
  expect game.turn.attempt.taps.size == 1
  game.resume(50_000)
  expect game.turn.attempt.taps.is_empty() and game.turn.attempt.taps_since_count.is_empty()
}

test "after a pause in her offer she's reminded, and doesn't have to repeat again" {
  var game = her_turn(:offer, "S.C.K...")
  game.pause()
  game.resume(90_000)
  expect game.turn.part == :reminder
  skip_to_her_turn(edit game)
  expect game.turn.part == :offer and game.rounds.size == 1
}

test "a silent bar makes the circle wait, and costs her nothing" {
  var game = at_first_repeat()
  expect game.finish_turn(Memory {}) is none
  expect game.status == :waiting and game.rounds.is_empty()

  game.resume(90_000)
  expect game.turn.part == :recap and game.turn.starts_at == 90_000
  _ = game.finish_turn(Memory {})
  expect game.turn.part == :repeat and game.chain.links.size == 1
}

test "if she claps the count and then stays silent, the circle waits, whatever her delay" {
  delay = each(0, 330, 900)
  var game = her_turn(:offer, "S.C.K...", measured: delay)
  tap_count(edit game, 3, delay)
  expect game.finish_turn(Memory {}) is none
  expect game.status == :waiting and game.turn.part == :offer
}

test "one wrong tap in her bar is a try, and not a silence" {
  delay = each(0, 330)
  var game = her_turn(:offer, "S.C.K...", measured: delay)
  answer(edit game, from_letters("K......."), delay: delay - 160)
  expect game.status == :playing and game.turn.part is :answer(_, :muddled)
}

// --- The changes that come back ---

// Plays twenty games, and counts the rounds that tested `kind`.
fn rounds_of(kind: Kind, memory: Memory) -> Int {
  var count = 0
  for seed in 0..20 {
    var game = Game(Settings {}, seed, 0)
    while game.status == :playing {
      play_in_game(edit game, game.chain.latest())
      _ = game.finish_turn(memory)
    }

    count += game.rounds.count(round => round.kind == kind)
  }

  count
}

test "over whole games, the kind that she misses is tested at least twice as often" {
  kind = each(Kind.add, Kind.remove, Kind.shift, Kind.swap)
  var memory = Memory {}
  for _ in 0..4 { memory.record(kind, false) }
  expect rounds_of(kind, memory) >= 2 * rounds_of(kind, Memory {})
}

fn with_six_misses(kind: Kind) -> Memory {
  var memory = Memory {}
  for _ in 0..6 { memory.record(kind, false) }
  memory
}

// The kind of change that she offers in each round, if she can.
type Offers = [Kind?; 6]

// A whole game, in which she catches every change, and her record is held at `memory`.
fn played_out(seed: Int, bar: Bar, memory: Memory, offers: Offers) -> Game {
  var game = Game(Settings { bar }, seed, 0), rng = random.new(seed)
  while game.status == :playing {
    latest = game.chain.latest()
    if game.turn.part == :offer {
      offered = offers[game.rounds.size - 1]
      change = rng.choice(changes_to(latest).filter(it => it.kind() == offered))
      play_in_game(edit game, change?.applied_to(latest) else latest)
    } else {
      play_in_game(edit game, latest)
    }

    _ = game.finish_turn(memory)
  }

  game
}

// Of the 600 rounds in 100 games, these are how many test the one kind that she misses.
fn rounds_of_missed(kind: Kind, bar: Bar, offers: Offers, first_seed: Int = 0) -> Int {
  var count = 0
  for seed in first_seed..first_seed + 100 {
    game = played_out(seed, bar, with_six_misses(kind), offers)
    count += game.rounds.count(round => round.kind == kind)
  }

  count
}

test "the removals or adds that she misses come back, even if she uses up the room for them" {
  set_time_limit(120s)
  kind = each(Kind.remove, Kind.add)
  expect rounds_of_missed(kind, each(Bar.short, Bar.usual, Bar.long), [some(kind); 6]) >= 400
}

test "two rounds in three test the one kind that she misses, whatever the bar and her offers" (
  kind: Kind,
  bar: Bar,
  offers: Offers,
  first_seed: u16,
) {
  set_time_limit(120s)
  expect rounds_of_missed(kind, bar, offers, first_seed: first_seed) >= 400
}

test "the children keep their limits, whatever she misses and offers" (
  missed: [Kind],
  bar: Bar,
  offers: Offers,
  seed: u16,
) {
  var memory = Memory {}
  for kind in missed { memory.record(kind, false) }
  chain = played_out(seed, bar, memory, offers).chain
  for index, link in chain.links {
    if link.author == :you { continue }
    expect change_between(chain.before(index), link.pattern) is not none
    expect 3 <= sound_count(link.pattern) <= bar.slots / 2 + 1
    expect link.pattern != chain.before(max(index - 1, 0))
  }
}

// --- The end of her turn ---

test "a repeat is caught as her bar ends, at any pace and length, and after opening rests" {
  (pace, before, after, length) = each(
    (Pace.skip, "...CK.C.", "...CK.S.", 2560),
    (:sprint, "S.C.C.", "S.K.C.", 1500),
    (:stroll, "K.K.C...K.C.", "K.K.C...S.C.", 4800),
  )

  var game = her_turn(:repeat, after, before: before, pace: pace)
  start = game.turn.bar_starts_at()
  answer(edit game, from_letters(after))
  expect game.turn.part is :review(_, :caught) and game.turn.starts_at == start + length
}

test "a delay of most of a bar doesn't cut off her last sound" {
  var game = at_first_repeat(3)
  answer(edit game, game.chain.latest(), delay: 2000)
  expect game.turn.part is :review(_, :caught)
}

test "a late sound in the last slot is heard before her delay is measured, count or no count" {
  delay = each(160, 330, 500, 680, 950)
  var game = her_turn(:offer, each("S.C.K..C", "C.C.C.K.", "...CK.SS"), measured: none)
  tap_count(edit game, each(0, 1, 3), delay)
  answer(edit game, game.chain.latest(), delay: delay)
  expect game.turn.part is :answer(_, :unchanged) and game.delay.measured == delay
}

test "clapping the count doesn't cut off the last sound of a player who's known to be very late" {
  delay = each(800, 1500)
  var game = her_turn(:offer, "S.C.K..C", pace: :sprint, measured: delay)
  tap_count(edit game, each(1, 3), delay)
  answer(edit game, from_letters("S.C.K..C"), delay: delay)
  expect game.turn.part is :answer(_, :unchanged)
}

// --- Measuring her delay ---

// She offers the pattern unchanged, which measures her delay. The result is her measured delay.
fn measure(edit game: Game, delay: Int) -> Int {
  game.turn = Turn { ..game.turn, part: :offer }
  answer(edit game, game.chain.latest(), delay: delay)
  expect game.turn.part is :answer(_, :unchanged)
  game.turn.measured_delay
}

// In tenths of a slot, so that the limits are often met exactly.
type Lateness = Int where -10 <= it <= 35

test "her delay never moves by over a slot on the word of one bar, and otherwise follows her" (
  pace: Pace,
  measures: [Lateness; 8],
) {
  var game = her_turn(:offer, "S.C.K...", pace: pace, measured: none), measured = 0
  for index, tenths in measures {
    is_taken =
      index == 0 or (tenths - measured).abs() <= 10 or (tenths - measures[index - 1]).abs() <= 5
    if is_taken { measured = tenths }
    expect measure(edit game, tenths * pace.slot_ms / 10) == measured * pace.slot_ms / 10
  }
}

test "a delay that's over a slot out is taken when her next measure bears it out" {
  var game = her_turn(:offer, "S.C.K...")
  expect measure(edit game, 400) == 0

  // Neither a change nor an early start is a measure, so they don't come between the two.
  game.turn.part = :offer
  answer(edit game, from_letters(each("S.C.K...", "S.C.C...")), delay: -640)
  expect measure(edit game, 420) == 420
}

test "the delay from her repeat settles an offer that could be read in two ways" {
  var game = her_turn(:offer, "C.C.C...", measured: 640)

  // From someone who was on time, these same taps would mean that the first clap had gone.
  answer(edit game, from_letters("C.C....."), delay: 640)
  expect game.turn.part is :answer(_, :accepted(:remove(4, :clap)))
}

test "a player who was very late once, and is now on time, is still heard" {
  var game = her_turn(:offer, "S.C.K...", measured: 2000)
  var other = copy game
  answer(edit game, from_letters("S.C.K..."))
  answer(edit other, from_letters("S.C.C..."))
  expect game.turn.part is :answer(_, :unchanged) and game.delay.measured == 2000
  expect other.turn.part is :answer(_, :accepted(:swap(4, :knees, :clap)))
  expect measure(edit game, 0) == 0
}

test "a false start and then the pattern, a beat late, is caught, and doesn't spoil her offer" {
  var game = her_turn(:repeat, "K.S.S...")
  answer(edit game, from_letters("C.K.S.S."))
  expect game.turn.part is :review(_, :caught)
  skip_to_her_turn(edit game)
  answer(edit game, from_letters("K.S.S.S."))
  expect game.turn.part is :answer(_, :accepted(:add(6, :stamp)))
  expect game.turn.measured_delay == 0
}

// --- Tapping along with the count ---

test "clapping along with the count doesn't lose her first repeat, with a delay or without" (
  seed: u8,
) {
  for pace in Pace.all {
    for beats in 1..=3 {
      for delay in [0, 260, 330, 500, 680] {
        var game = at_first_repeat(seed, settings: Settings { pace })

        // With a clap on the count in her bar, this pattern is a tie, which is tested below.
        is_even = game.chain.latest() == from_letters("C.C.C...")
        if is_even and 2 * delay >= 3 * pace.slot_ms { continue }
        tap_count(edit game, beats, delay)
        answer(edit game, game.chain.latest(), delay: delay)
        expect game.turn.part is :review(_, :caught) and game.delay.measured == delay
      }
    }
  }
}

test "a late clap on the count isn't taken for an added clap" {
  var game = her_turn(:offer, "C.C.C...", pace: :sprint, measured: each(none, some(0), some(260)))
  tap_count(edit game, each(1, 3), 260)
  answer(edit game, from_letters("C.C.C..."), delay: 260)
  expect game.turn.part is :answer(_, :unchanged)
}

test "a clap that she does add to three even ones is accepted, count or no count" {
  delay = each(0, 260, 500)
  var game = her_turn(:offer, "C.C.C...", pace: :sprint, measured: delay)
  tap_count(edit game, each(0, 1, 3), delay)
  answer(edit game, from_letters("C.C.C.C."), delay: delay)
  expect game.turn.part is :answer(_, :accepted(:add(6, :clap)))
}

test "four even claps are a tie between the count and an added clap, and her delay settles it" {
  var late = her_turn(:offer, "C.C.C...", pace: :sprint, measured: each(300, 500))
  var punctual = her_turn(:offer, "C.C.C...", pace: :sprint, measured: each(none, some(0)))
  tap_count(edit late, 1, 500)
  play_in_game(edit late, from_letters("C.C.C..."), delay: 500)
  play_in_game(edit punctual, from_letters("C.C.C.C."))
  expect late.turn.attempt.taps == punctual.turn.attempt.taps

  _ = late.finish_turn(Memory {})
  _ = punctual.finish_turn(Memory {})
  expect late.turn.part is :answer(_, :unchanged)
  expect punctual.turn.part is :answer(_, :accepted(:add(6, :clap)))
}

test "two changes aren't passed off as a clap on the count and one change" {
  var game = her_turn(:offer, "S.C.C...", measured: each(none, some(0)))
  answer(edit game, from_letters("S.K.C.C."))
  expect game.turn.part is :answer(_, :muddled)
}

test "at Sprint, 540 ms late after a stamped count, her repeat is caught and her offer is the same" {
  var game = her_turn(:repeat, "S.S.K.", before: "S.S.C.", pace: :sprint, measured: none)
  taps = "S-960 S-460 S40 S540 S1040 K1540"
  expect answer_with(edit game, taps) == 2000
  expect game.turn.part is :review(_, :caught) and game.delay.measured == 540
  skip_to_her_turn(edit game)
  _ = answer_with(edit game, taps)
  expect game.turn.part is :answer(_, :unchanged)
}

test "a beat late after a stamped count, an unchanged offer isn't passed on as a swap" {
  (before, after, answered_at) = each(("S.S.C.C.", "S.S.S.C.", 3200), ("K.K.C.", "K.K.K.", 2560))
  var game = her_turn(:offer, after, before: before)
  start = game.turn.bar_starts_at()
  tap_count(edit game, 3, 640, sound: :stamp)
  answer(edit game, from_letters(after), delay: 640)
  expect game.turn.part is :answer(_, :unchanged) and game.turn.starts_at == start + answered_at
}

// --- Coming in early ---

test "the pattern, begun on the count's 1, is the pattern, and doesn't measure her delay" {
  var repeat = her_turn(:repeat, "S.C.C..."), offer = her_turn(:offer, "S.C.C...")
  answer(edit repeat, from_letters("S.C.C..."), delay: -640)
  answer(edit offer, from_letters("S.C.C..."), delay: -640)
  expect offer.turn.part is :answer(_, :unchanged) and offer.chain.links.size == 1
  expect repeat.turn.part is :review(_, :caught)
  expect repeat.delay.measured == 0 and offer.delay.measured == 0
}

test "clapping the whole count isn't coming in early, even if the pattern is three even claps" {
  var game = her_turn(:offer, "C.C.C...")
  tap_count(edit game, 3, 0)
  var silent = copy game
  answer(edit game, from_letters("C.C....."))
  expect game.turn.part is :answer(_, :accepted(:remove(4, :clap)))
  expect silent.finish_turn(Memory {}) is none and silent.status == :waiting
}

// In hundredths of a slot.
type Lead = Int where 0 <= it <= 300

test "any pattern is itself when it's up to a beat and a half early" (
  slots: [Sound?; 8],
  pace: Pace,
  lead: Lead,
) {
  if sound_count(slots) == 0 { return }
  var game = her_turn(:offer, "S.C.C...", pace: pace, measured: each(none, some(0), some(500)))
  game.chain = Chain(slots)
  answer(edit game, slots, delay: -lead * pace.slot_ms / 100)
  expect game.turn.part is :answer(_, :unchanged)
}

test "any other early bar is read from the taps that the page was listening for" {
  (letters, delay, claps_count) =
    each(("S.C.C...", -961, false), ("S.C.C...", -640, true), ("K.C.C...", -640, false))
  var game = her_turn(:offer, "S.C.C...")
  if claps_count { game.tap(:clap, game.turn.bar_starts_at() - 1920) }
  answer(edit game, from_letters(letters), delay: delay)
  expect game.turn.part is :answer(heard, verdict)
    and verdict != :unchanged
    and heard.taps.all(tap => tap.at >= -320)
}

test "an early start isn't spoiled by a tap before the count, or by using both hands" {
  var game = her_turn(:offer, "S.C.C...")
  game.tap(:clap, game.turn.bar_starts_at() - 1921)
  game.tap(:stamp, game.turn.bar_starts_at() - 670)
  answer(edit game, from_letters("S.C.C..."), delay: -640)
  expect game.turn.part is :answer(_, :unchanged)
}

test "a pattern that's early only by its opening rests still measures her delay" {
  var game = her_turn(:offer, "..C.K.C.", measured: none)
  answer(edit game, from_letters("..C.K.C."), delay: -640)
  expect game.turn.part is :answer(heard, :unchanged) and not game.turn.is_early_start(heard)
  expect game.delay.measured == -640
}

// --- Landing on the next "1" ---

test "a tap from the end of the last slot on is a landing, and one before that is judged" {
  (taps, measured, verdict) = each(
    ("S0 C640 K1280 S2420", 0, RepeatVerdict.caught),
    ("S0 C640 K1280 S2540", 0, :caught),
    ("S0 C640 K1280 S2400", 0, :caught),
    ("S0 C640 K1280 S2399", 0, :slipped),
    ("S0 C640 K1280 S2380", 0, :slipped),
    ("S0 C640 K1280 S2499", 100, :slipped),
    ("S-100 C540 K1180 S2460", -100, :caught),
    ("S-100 C540 K1180 S2399", -100, :slipped),
    ("S0 K640 K1280 S2540", 0, :slipped),
  )

  var game = her_turn(:repeat, "S.C.K...", before: "S.C.C...", measured: measured)
  expect answer_with(edit game, taps) == 2560
  expect game.turn.part is :review(_, given) and given == verdict
}

test "an offer isn't spoiled by a landing, and a late bar's last slot isn't taken for one" {
  var landed = her_turn(:offer, "S.C.K...", before: "S.C.C..."), late = copy landed
  expect answer_with(edit landed, "S0 C640 K1280 C1920 S2530") == 2560
  expect landed.turn.part is :answer(_, :accepted(:add(6, :clap)))
  expect answer_with(edit late, "S200 C840 K1480 C2440") == 3200
  expect late.turn.part is :answer(_, :accepted(:add(7, :clap)))
}

test "a landing plays no part in measuring her delay" {
  var game = her_turn(:repeat, "C.C.C.", before: "C.C.K.", measured: none)
  expect answer_with(edit game, "C0 C640 C1280 C1880") == 1920
  expect game.turn.part is :review(_, :caught) and game.delay.measured == 0
}

test "while the page waits for a late pattern, a tap that doesn't complete it is a landing" {
  (taps, verdict) = each(
    ("C0 K640 K1280 C1960", OfferVerdict.accepted(:swap(0, :knees, :clap))),
    ("K640 K1280 S1960", :accepted(:remove(0, :knees))),
    ("K640 K1280 S1900", :accepted(:remove(0, :knees))),
    ("K640 K1280 K1920", :unchanged),
  )

  var game = her_turn(:offer, "K.K.K.", before: "K.K.C.")
  expect answer_with(edit game, taps) == 2560
  expect game.turn.part is :answer(_, given) and given == verdict
}

test "once later taps have completed the pattern, it's a late bar with a last slot of its own" {
  (taps, verdict) = each(
    ("K640 K1280 K1920 C2240", OfferVerdict.accepted(:add(5, :clap))),
    ("K640 K1280 K1920 C2400", :unchanged),
  )

  var game = her_turn(:offer, "K.K.K.", before: "K.K.C.")
  expect answer_with(edit game, taps) == 2560
  expect game.turn.part is :answer(_, given) and given == verdict
}

test "it may take two later taps to complete the pattern, after two beats of a late count" {
  var game = her_turn(:offer, "K.K.C.", before: "K.K.S.")
  expect answer_with(edit game, "K-80 K560 K1200 K1840 C2480") == 2560
  expect game.turn.part is :answer(_, :unchanged)
}
