// The Blizzard Inquiry: a scrolling story of how one shake of a quilt became nine feet of snow.
import ./appendix { Appendix }
import ./night { invent }
import ./story { Story }
import ./tracer { Tracer }

const first_case = 1810

view Page() {
  live inquiry = invent(first_case)

  <main class="dark">
    <Story night={@inquiry}/>
    <Tracer night={@inquiry}/>
    <Appendix night={@inquiry}/>
  </main>
}
