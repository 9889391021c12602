import ./fixtures { practice_at }
import ./practice { Step }
import ./pattern { from_letters }

test "each kind of change is told by its sound and its place in the count" {
  expect describe(:add(3, :clap)) == "added a clap on the & after 2"
  expect describe(:remove(0, :stamp)) == "removed the stamp on beat 1"
  expect describe(:shift(4, 3, :knees)) == "shifted the knee slap from beat 3 to the & after 2"
  expect describe(:swap(6, :clap, :stamp)) == "swapped the clap on beat 4 for a stamp"
}

expect [0, 1, 2, 11].map(count_of).join(" ") == "1 & 2 &"
expect describe_delay(-96, true) == "You play about 100 ms early, and that's allowed for."
expect spell(from_letters("S.K")) == "stamp, rest, knee slap"
expect as_list(["added"]) == "added"
expect as_list(["added", "shifted", "swapped"]) == "added, shifted and swapped"

test "a practice says which version is which, and at step 3 names the change only in its verdict" {
  step = each(Step.all)
  var practice = practice_at(step), said = List<(Text, Bool)>()
  for _ in 0..4 {
    caption = practice_caption(practice)
    said.push((caption.headline, caption.detail.contains("swapped")))
    practice.tap(:clap, practice.turn.bar_starts_at())
    practice.finish_turn()
  }

  expect said == [
    ("Theo plays the version before", false),
    ("Theo plays the version after", step != :by_ear),
    ("Now you play it", false),
    ("That one got past you", true),
  ]
}
