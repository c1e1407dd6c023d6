// The appeal, where the reader confiscates shovels and sees the same night without them.
import router
import ./aftermath { Aftermath }
import ./choice
import ./night { Night }
import ./record { Shop, all_shops }
import ./retrial { retry }
import ./ruling { rule_on }
import ./tally { Tally }
import ./words { capitalized }

// `without` comes from the address, which is the only place that the choice is kept.
pub view Appeal(night: Night, without: Str) {
  live taken = choice.named_in(without, night.street)
  live rerun = retry(night.record, @taken)
  live judgment = rule_on(night.record, night.culprit)

  fn take_or_return(shop: Shop) {
    next = if @taken.has(shop) { @taken.filter(other => other != shop) } else { @taken + [shop] }
    router.replace(choice.address(night.seed, night.street, next))
  }

  <section class="appeal">
    <header>
      <p class="kicker">"The appeal"</p>
      <h2>"Confiscate the shovels"</h2>
      <p class="grounds">
        "Would stopping " <b class="neon-{night.culprit}">{night.name(night.culprit)}</b>
        " have stopped the blizzard? The court replays the night without any shovel that you take. "
        "Everyone else throws just as before, for as long as they have the snow."
      </p>
    </header>
    <div class="sum" role="status">
      <Tally
        books={@rerun.morning}
        feathers={night.record.falls.size}
        shovelfuls={@rerun.throws.size}
      />
    </div>
    <Aftermath night={night} taken={@taken} rerun={@rerun}/>
    <Shovels
      night={night}
      taken={@taken}
      savings={@judgment.savings}
      on.pick={take_or_return(value)}
    />
  </section>
}

view Shovels(night: Night, taken: [Shop], savings: [Int], on.pick: Shop) {
  <fieldset class="shovels">
    <legend>"Tick to confiscate, and untick to hand back."</legend>
    <div class="rack">
      for shop in all_shops {
        trade = night.street[shop]
        exhibit = "{trade.name}’s {trade.tool()}"
        <label class="neon-{shop}">
          <input
            type="checkbox"
            aria-label="Confiscate the {exhibit}"
            aria-describedby="saving-{shop}"
            checked={taken.has(shop)}
            on.change={on.pick(shop)}
          />
          <span>
            <b>{capitalized(exhibit)}</b>
            <small id="saving-{shop}">
              "alone saves " <strong>{savings[shop].with_commas()}</strong>
            </small>
          </span>
        </label>
      }
    </div>
  </fieldset>
}
