// A marked answer: the four marks, the answer beside the house's, and the corrections.
import icons { Icon }
import ../marking/corrections { corrections }
import ../marking/marking { Marking }
import ../session
import ../sources/skills { Strand }
import ../sources/source { Source }
import ./notes { Corrections }
import ./reference { HouseReference, Labelled }
import ./retests { Waiting }

pub view Result(marking: Marking) {
  live found = corrections(marking)

  fn next() {
    session.move_on()
    Window.focus("answer")
    Window.scroll_into_view("top")
  }

  fn reopen() {
    session.reopen()
    Window.focus("answer")
  }

  <div class="result">
    <div class="row">
      <h2 id="verdict" tabindex="-1">{verdict(marking, @found.size)}</h2>
      <div class="row end">
        if not marking.is_flawless() { <button on.click={reopen()}>"Correct it"</button> }
        <button class="primary" on.click={next()}>
          "Next source" <Icon name={icons.arrow_right}/>
        </button>
      </div>
    </div>
    <dl class="marks">
      for strand in Strand.all { <Mark marking={marking} strand={strand}/> }
    </dl>
    <div class="sheet">
      <h3>"You wrote"</h3>
      <Labelled marking={marking} id="written"/>
      if not marking.is_flawless() {
        <h3>"The house style"</h3>
        <HouseReference source={session.source} id="expected"/>
      }
    </div>
    if marking.is_flawless() {
      <PassedOver source={session.source}/>
    } else {
      <Corrections found={@found}/>
    }
    <Waiting/>
  </div>
}

fn verdict(marking: Marking, mistakes: Int) -> Text {
  if marking.is_flawless() { "Ready for the shelf" } else { "{mistakes} to correct" }
}

// A right answer may have been a lucky one, so it's worth saying why the rest didn't belong.
view PassedOver(source: Source) {
  live traps = source.traps()

  if not @traps.is_empty() {
    <ul class="passed-over" aria-label="Distractions">
      for trap in @traps {
        <li><strong>"You passed over the {trap.label}"</strong><p>{trap.lesson}</p></li>
      }
    </ul>
  }
}

view Mark(marking: Marking, strand: Strand) {
  live mistakes = marking.mistakes_in(strand)
  live is_right = @mistakes == 0 and marking.is_marked_for(strand)

  <div data-strand={if @mistakes > 0 { strand.name }} class.right={@is_right}>
    <dt>{strand.label}</dt>
    <dd>
      if @is_right {
        <Icon name={icons.check}/>
        "Right"
      } else if @mistakes > 0 {
        {@mistakes.with_noun("mistake", "mistakes")}
      } else {
        "Not marked"
      }
    </dd>
  </div>
}
