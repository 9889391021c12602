import ./fixtures { miss_of, theos_swap }
import ./memory { Memory }
import ./pattern { changes_to }
import ./practice { Practice }
import ./settings { Settings }

// No two of these have the same versions.
fn numbered(number: Int) -> Miss {
  before = theos_swap.before
  Miss { ..theos_swap, after: changes_to(before)[number].applied_to(before) }
}

fn after_missing(numbers: [Int]) -> Misses {
  var misses = Misses()
  for number in numbers { misses.add(numbered(number)) }
  misses
}

test "a ninth miss drops the oldest, and one that's missed again moves to the top" {
  var misses = after_missing([0, 1, 2, 3, 4, 5, 6, 7, 8])
  expect misses.entries == [8, 7, 6, 5, 4, 3, 2, 1].map(numbered)
  again = Miss { ..numbered(4), child: :ada, pace: :sprint }
  misses.add(again)
  expect misses.entries == [again] + [8, 7, 6, 5, 3, 2, 1].map(numbered)
  expect Practice(misses.entries[0], 0).turn.slot_ms() == 375
}

test "misses are the same only if both versions are, in the same order" {
  var misses = Misses()
  for miss in [theos_swap, miss_of("S.C.K...", "S.C.C..."), miss_of("S.C.S...", "S.C.K...")] {
    expect not misses.has(miss)
    misses.add(miss)
  }

  expect misses.entries.size == 3
}

test "an entry is taken off by its versions, whoever has played them since" {
  var misses = after_missing([0, 1, 2])
  misses.remove(Miss { ..numbered(1), child: :yuki, pace: :stroll })
  expect misses.entries == [2, 0].map(numbered)
}

test "a miss has the two newest versions, the child and the pace, and a catch or a slip has none" (
  seed: u8,
  settings: Settings,
) {
  var game = Game(settings, seed, 0), before = game.chain.opening
  while game.status == :playing {
    after = game.chain.latest()
    game.tap(:clap, game.turn.bar_starts_at())
    settled = game.finish_turn(Memory {})
    if game.chain.latest() != after { before = after }
    round = settled else continue
    expect miss_in(game, round) == Miss { before, after, child: game.child, pace: settings.pace }
    expect miss_in(game, Round { ..round, verdict: :slipped }) is none
    expect miss_in(game, Round { ..round, verdict: :caught }) is none
  }
}

test "a list reads back as it was saved" (picks: [u8]) {
  misses = after_missing(picks.map(pick => Int(pick) % 12))
  expect read_misses(json.encode(misses)) == misses
}

fn saved_entry(before: Str, after: Str, child: Str = "theo") -> Text {
  json.fill(
    `{"before": ?, "after": ?, "child": ?, "pace": "skip"}`,
    pattern.from_letters(before),
    pattern.from_letters(after),
    Text(child),
  )
}

test "a saved entry that's damaged, or is there twice, is left out, and the rest are kept" {
  good = saved_entry("S.C.C...", "S.C.K...")
  bad = each(
    saved_entry("S.C.C...", "S.C.C..."),
    saved_entry("S.C.C...", "S.K.K..."),
    saved_entry("S.C.C...", "S.C.K."),
    saved_entry("S.C.C..", "S.C.K.."),
    saved_entry("", ""),
    saved_entry("S.C.C...", "S.C.S...", child: "you"),
    saved_entry("S.C.C...", "S.C.S...", child: "fox"),
    Text("null"),
    good,
  )

  expect read_misses("\{\"entries\": [{bad}, {good}, {bad}]}")?.entries == [theos_swap]
}
