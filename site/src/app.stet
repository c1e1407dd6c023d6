// The Blizzard Inquiry: a scrolling story of how one shake of a quilt became nine feet of snow.
import router
import ./appeal { Appeal }
import ./appendix { Appendix }
import ./choice
import ./night { Night, invent }
import ./story { Story }
import ./tracer { Tracer }

const first_case = 1810
const cases_on_file = 99_999

// The case number is the seed, and it's in the address so that a night can be shared. So are the
// shovels that the appeal has confiscated.
view Page(case: Int = first_case, without: Text = "") at "/" {
  <Inquiry key={case} path="/" seed={case} without={without}/>
}

view IndexPage(case: Int = first_case, without: Text = "") at "/index.html" {
  <Inquiry key={case} path="/index.html" seed={case} without={without}/>
}

// The addresses that it writes keep to `path`, since a move to the other would start it over.
view Inquiry(path: Str, seed: Int, without: Str) {
  live evidence = invent(seed)

  <title>"The Blizzard Inquiry"</title>
  <main class="dark">
    <Story night={@evidence}/>
    <Tracer night={@evidence}/>
    <Appeal night={@evidence} path={path} without={without}/>
    <Appendix night={@evidence}/>
    <footer>
      <p class="stamp">"Case {seed} closed"</p>
      <p>
        "Unfortunately, Mother Holle makes her bed every night, and the town has other streets."
      </p>
      <button class="primary" on.click={open_another(path, @evidence)}>"Open another case"</button>
      <small>
        "The case number invents the street and its feuds. This address always tells this night."
      </small>
    </footer>
  </main>
}

fn open_another(path: Str, current: Night) {
  var next = current.seed
  while next == current.seed { next = 1 + Random.below(cases_on_file) }
  router.push(choice.address(path, next, current.street, []))
}
