import ./pattern { from_letters }

test "each kind of change is told by its sound and its place in the count" {
  expect describe(:add(3, :clap)) == "added a clap on the & after 2"
  expect describe(:remove(0, :stamp)) == "removed the stamp on beat 1"
  expect describe(:shift(4, 3, :knees)) == "shifted the knee slap from beat 3 to the & after 2"
  expect describe(:swap(6, :clap, :stamp)) == "swapped the clap on beat 4 for a stamp"
}

expect [0, 1, 2, 11].map(count_of).join(" ") == "1 & 2 &"
expect describe_delay(-96, true) == "You play about 100 ms early, and that's allowed for."
expect spell(from_letters("S.K")) == "stamp, rest, knee slap"
expect as_list(["added"]) == "added"
expect as_list(["added", "shifted", "swapped"]) == "added, shifted and swapped"
