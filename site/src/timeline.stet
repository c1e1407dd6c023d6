// A chart of the official total against the clock, for the real night and for a retrial.
import ./depth { depth }
import ./findings { running_totals }
import ./night { Night, emergency_total }
import ./record { Throw }
import ./words { clock_time }

// No night reaches ten feet, which is 4,800, and no retrial outdoes its night.
const highest_total = 5000

// That's three hours, so the second mark is midnight.
const rounds_per_mark = 20

pub view Timeline(night: Night, retried: [Throw]) {
  live end = night.last_round()
  live real = running_totals(night.record.falls, night.record.throws, @end)
  live rerun = running_totals(night.record.falls, retried, @end)
  live feathers = night.record.falls.size

  <figure class="timeline own-colours">
    <figcaption>
      <b>"The official total"</b>
      <span class="real-night">"The real night: {summary(@real)}"</span>
      <span class="retrial">"The retrial: {summary(@rerun)}"</span>
      <span class="fallen">"The {@feathers} real feathers"</span>
    </figcaption>

    // The labels are placed by percentages, so they keep their size on a phone.
    <svg
      class="axes"
      role="img"
      aria-label="Both nights’ official totals, against the clock, with a line where the emergency was declared, at {depth(emergency_total)}"
    >
      for total in 1000..=highest_total by 1000 {
        <line x2="100%" y1={level(total)} y2={level(total)}/>
        <text class="level" x="-6" y={level(total)}>{total.with_commas()}</text>
      }
      <text class="level fallen" x="-6" y={level(@feathers)}>"{@feathers}"</text>
      for round in 0..=@end by rounds_per_mark {
        <line x1={percent(round, @end)} x2={percent(round, @end)} y2="100%"/>
        <text class="hour" x={percent(round, @end)} y="100%" dy="17">{clock_time(round)}</text>
      }

      // This label is inside the chart, since beside the scale it would touch "4,000".
      <g class="emergency">
        <line x2="100%" y1={level(emergency_total)} y2={level(emergency_total)}/>
        <text x="6" y={level(emergency_total)} dy="-5">{depth(emergency_total)}</text>
      </g>

      // In here, a point is a round and a total.
      <svg viewBox="0 {-highest_total} {@end} {highest_total}" preserveAspectRatio="none">
        <g transform="scale(1 -1)">
          <rect class="fallen" width={@end} height={@feathers}/>
          <polyline class="retrial" points={points(@rerun)}/>
          <polyline class="real-night" points={points(@real)}/>
        </g>
      </svg>
    </svg>
  </figure>
}

fn percent(part: Int, whole: Int) -> Text { "{(100.0 * F64(part) / F64(whole)).to_fixed(2)}%" }
fn level(total: Int) -> Text { percent(highest_total - total, highest_total) }

fn points(totals: [Int]) -> Text {
  List.filled_by(totals.size, round => "{round},{totals[round]}").join(" ")
}

// Every night runs past midnight, since its brawl only begins after that.
fn summary(totals: [Int]) -> Text {
  end = totals.size - 1
  "{totals[rounds_per_mark].with_commas()} at midnight, {totals[end].with_commas()} at {clock_time(end)}"
}
