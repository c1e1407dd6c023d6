// The captions, which scroll, and the stage that follows them.
import page
import ./bookmark { Bookmark, reading_line }
import ./captions { caption }
import ./cast { plea }
import ./highlight { Highlighted }
import ./night { Night }
import ./script { Chapter, Cue, closing_round, phase }
import ./stage { Stage }
import ./words { clock_time }

// A chapter holds still for this share of its length at each end, while its caption comes and goes.
const lead_in = 0.15
const lead_out = 0.2

pub view Story(night: Night) {
  var cue = Cue {}

  task follow_reader {
    await next_draw()
    var mark = Bookmark()
    loop {
      @cue = find_reader()
      await Window.wait_for(["scroll", "resize"])
      mark.keep_place()
    }
  }

  <div class="story">
    <Stage night={night} cue={@cue}/>
    <div class="chapters">
      <Opening night={night}/>
      for chapter in Chapter.all if chapter != :opening {
        <section
          id="chapter-{chapter.name}"
          class.read={Int(chapter) < Int(@cue.chapter)}
          style.min-height="{chapter.length}vh"
        >
          <Card night={night} chapter={chapter}/>
        </section>
      }
    </div>
  </div>
}

fn find_reader() -> Cue {
  line = reading_line()
  for chapter in reverse Chapter.all {
    box = page.rect("#chapter-{chapter.name}") else continue
    if box.y < line and box.height > 0.0 {
      return Cue { chapter, progress: phase((line - box.y) / box.height, lead_in, 1.0 - lead_out) }
    }
  }

  Cue {}
}

view Opening(night: Night) {
  live text = caption(night, :opening)

  <header class="opening">
    <p class="kicker">"Case no. {night.seed}"</p>
    <h1>{@text.title}</h1>
    <p class="lede"><Highlighted night={night} text={@text.body}/></p>
    <p class="prompt"><span aria-hidden="true">"↓"</span> "Scroll to investigate"</p>
    <a href="#witnesses">"or skip to the feathers"</a>
  </header>
}

view Card(night: Night, chapter: Chapter) {
  live text = caption(night, chapter)

  <div class="caption text-panel">
    <p class="kicker">
      match chapter {
        :morning => "The next morning"
        :audit => "The audit"
        :verdict => "The verdict"
        :sentence => "The sentence"
        :ring | :first_duel | :second_duel
          | :brawl => "Until {clock_time(closing_round(night, chapter))}"
        else => "{clock_time(closing_round(night, chapter))}"
      }
    </p>
    <h2>{@text.title}</h2>
    <p class="body"><Highlighted night={night} text={@text.body}/></p>
    if @text.witness is some(shop) {
      trade = night.street[shop]
      <blockquote class="neon-{shop}">
        <p>"“{if chapter == :verdict { plea(trade) } else { trade.excuse }}”"</p>
        <cite>"{night.name(shop)}, under oath"</cite>
      </blockquote>
    }
  </div>
}
