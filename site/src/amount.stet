// A count of feathers and its depth, as two values of a term in a list. The list styles them.
import ./depth { feet_and_inches }
import ./sums { CountAndDepth }

pub view Amount(snow: CountAndDepth) {
  <dd class="amount">{snow.count.with_commas()}</dd>
  <dd class="depth">{feet_and_inches(snow.inches)}</dd>
}
