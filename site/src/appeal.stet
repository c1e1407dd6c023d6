// The appeal, where the reader confiscates shovels and sees the same night without them.
import router
import ./aftermath { Aftermath }
import ./amount { Amount }
import ./choice
import ./highlight { Highlighted }
import ./judgment { pronounce }
import ./night { Night }
import ./record { Shop, all_shops }
import ./retrial { Retrial, retry }
import ./ruling { rule_on }
import ./sums { Savings }
import ./tally { Tally }
import ./timeline { Timeline }
import ./words { capitalized, times }

// `without` comes from the address, which is the only place that the choice is kept.
pub view Appeal(night: Night, path: Str, without: Str) {
  live taken = choice.named_in(without, night.street)
  live rerun = retry(night.record, @taken)
  live decision = rule_on(night.record, night.culprit)
  live wording = pronounce(night, @decision)

  fn take_or_return(shop: Shop) {
    next = if @taken.has(shop) { @taken.filter(other => other != shop) } else { @taken + [shop] }
    router.replace(choice.address(path, night.seed, night.street, next))
  }

  <section class="appeal">
    <header>
      <p class="kicker">"The appeal"</p>
      <h2 class="section-title">"Confiscate the shovels"</h2>
      <p class="grounds">
        "Would stopping " <b class="neon-{night.culprit}">{night.name(night.culprit)}</b>
        " have stopped the blizzard? The court replays the night without any shovel that you take. "
        "Everyone else throws just as before, for as long as they have the snow."
      </p>
    </header>
    <div class="sum" role="status">
      <Tally
        books={@rerun.morning}
        feathers={night.record.falls.size}
        shovelfuls={@rerun.throws.size}
      />
    </div>
    <Aftermath night={night} taken={@taken} rerun={@rerun}/>
    <Shovels
      night={night}
      taken={@taken}
      savings={@decision.savings}
      on.pick={take_or_return(value)}
    />
    <SavingsSum night={night} rerun={@rerun}/>
    <Timeline night={night} retried={@rerun.throws}/>
    <div class="ruling text-panel">
      <p class="kicker">"The ruling"</p>
      <h3>{@wording.title}</h3>
      <p class="reasons"><Highlighted night={night} text={@wording.body}/></p>
    </div>
  </section>
}

view SavingsSum(night: Night, rerun: Retrial) {
  live savings = Savings(rerun)
  live before = night.morning.trails[night.star].size
  live after = rerun.morning.trails[night.star].size

  <div class="savings">
    <dl>
      <div>
        <dt>"What the confiscated shovels really threw"</dt>
        <Amount snow={@savings.confiscated}/>
      </div>
      <div class="addend">
        <dt>"What the others ran short of"</dt>
        <Amount snow={@savings.shortfall}/>
      </div>
      <div class="saved">
        <dt>"Entries saved"</dt>
        <Amount snow={@savings.saved}/>
      </div>
    </dl>
    <p>"Feather {night.star + 1} was counted {times(@before)}."</p>
    <p>
      "It is {if @after == @before { "still" } else { "now" }} counted "
      <strong>{times(@after)}</strong>"."
    </p>
  </div>
}

view Shovels(night: Night, taken: [Shop], savings: [Int], on.pick: Shop) {
  <fieldset class="shovels choice-group">
    <legend>"Tick to confiscate, and untick to hand back."</legend>
    <div class="rack">
      for shop in all_shops {
        trade = night.street[shop]
        exhibit = "{trade.name}’s {trade.tool()}"
        <label class="neon-{shop}">
          <input
            type="checkbox"
            aria-label="Confiscate the {exhibit}"
            aria-describedby="saving-{shop}"
            checked={taken.has(shop)}
            on.change={on.pick(shop)}
          />
          <span>
            <b>{capitalized(exhibit)}</b>
            <small id="saving-{shop}">
              "alone saves " <strong>{savings[shop].with_commas()}</strong>
            </small>
          </span>
        </label>
      }
    </div>
  </fieldset>
}
