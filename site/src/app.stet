// The Blizzard Inquiry: a scrolling story of how one shake of a quilt became nine feet of snow.
import router
import ./appeal { Appeal }
import ./appendix { Appendix }
import ./night { invent }
import ./story { Story }
import ./tracer { Tracer }

const first_case = 1810
const cases_on_file = 99_999

// The case number is the seed, and it's in the address so that a night can be shared. So are the
// shovels that the appeal has confiscated.
view Page(case: Int = first_case, without: Text = "") at "/" {
  <title>"The Blizzard Inquiry"</title>
  <Inquiry key={case} seed={case} without={without}/>
}

view Inquiry(seed: Int, without: Str) {
  live evidence = invent(seed)

  <main class="dark">
    <Story night={@evidence}/>
    <Tracer night={@evidence}/>
    <Appeal night={@evidence} without={without}/>
    <Appendix night={@evidence}/>
    <footer>
      <p class="stamp">"Case {seed} closed"</p>
      <p>
        "Unfortunately, Mother Holle makes her bed every night, and the town has other streets."
      </p>
      <button class="primary" on.click={open_another(seed)}>"Open another case"</button>
      <small>
        "The case number invents the street and its feuds. This address always tells this night."
      </small>
    </footer>
  </main>
}

fn open_another(current: Int) {
  var next = current
  while next == current { next = 1 + Random.below(cases_on_file) }
  router.push("/?case={next}")
}
