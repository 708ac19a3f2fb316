// Each group has its own guess at the group that comes after it. As with a two-bit counter, a guess
// that was right last time has to be wrong twice in a row before it changes, so a loop's exit costs
// one misprediction and not two.

pub type Guess { pub readonly next_group: Int, pub readonly is_confident: Bool }

// Until a group has run, the guess is that it doesn't branch.
pub fn Guess.new(group: Size) -> Guess { Guess { next_group: group + 1, is_confident: false } }

// Learns where the group really went, and returns whether the guess was right.
pub fn Guess.learn(edit self, actual: Size) -> Bool {
  was_right = actual == @next_group
  if not @is_confident { @next_group = actual }
  @is_confident = was_right
  was_right
}
