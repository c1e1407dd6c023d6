import ./captions { caption }
import ./depth { feet_and_inches }
import ./night { invent }
import ./record { Shop }
import ./retrial { retry }

test "the depth saved is the fall between the two nights' sums" (seed: Int, taken: List<Shop>) {
  set_time_limit(120s)
  case = invent(seed)
  rerun = retry(case.record, taken)
  (before, after) = (
    Sum(case.record.falls.size, case.morning.official_total()),
    Sum(case.record.falls.size, rerun.morning.official_total()),
  )
  expect Savings(rerun).saved.inches == before.official.inches - after.official.inches
  expect Savings(rerun).saved.inches == before.gap.inches - after.gap.inches
}

test "the verdict's depth is the first saving's without the culprit's shovel" (seed: Int) {
  set_time_limit(120s)
  case = invent(seed)
  first = Savings(retry(case.record, [case.culprit])).confiscated
  expect caption(case, :verdict).body.contains("That is *{feet_and_inches(first.inches)}* of snow")
}
