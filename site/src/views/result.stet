// A marked answer: the four marks, the answer beside the house's, and the corrections.
import icons { Icon }
import ../filing/filing { Filing, Gap }
import ../filing/reasons { correction_at, reason }
import ../marking/corrections { corrections }
import ../marking/marking { Marking }
import ../session
import ../sources/skills { Strand }
import ../sources/source { Source }
import ./answer { show_task }
import ./gaps { Filed }
import ./notes { Corrections }
import ./reference { HouseAnswer, Labelled }
import ./retests { Waiting }

pub view Result(marking: Marking) {
  live found = corrections(marking)

  fn reopen() {
    session.reopen()
    Window.focus("answer")
  }

  <div class="result">
    <Verdict text={verdict(marking, @found.size)}>
      if not marking.is_flawless() { <button on.click={reopen()}>"Correct it"</button> }
    </Verdict>
    <Marks
      mistakes={Strand.all.map(strand => marking.mistakes_in(strand))}
      marked={Strand.all.filter(strand => marking.is_marked_for(strand))}
    />
    <div class="sheet">
      <h3>"You wrote"</h3>
      <Labelled marking={marking} id="written"/>
      if not marking.is_flawless() {
        <h3>"The house style"</h3>
        <HouseAnswer source={session.source} id="expected"/>
      }
    </div>
    if marking.is_flawless() {
      <PassedOver source={session.source}/>
    } else {
      <Corrections found={@found}/>
    }
    <Waiting/>
  </div>
}

// A filing's result is its list with the reference in place, and at most one note.
pub view FilingResult(filing: Filing, gap: Gap) {
  live note = correction_at(filing, gap)

  <div class="result">
    <Verdict text={if @note is none { flawless } else { "Misfiled" }}/>
    <Marks
      mistakes={Strand.all.map(strand => Int(@note?.strand == strand))}
      marked={if @note is none { [:names, :order] } else { [] }}
    />
    if @note is some(note) {
      <Corrections found={[note]}/>
    } else {
      <p class="reason">{reason(filing)}</p>
    }
    <Filed filing={filing} picked={gap}/>
    <Waiting/>
  </div>
}

view Verdict(text: Str, children: view() = view() {}) {
  fn next() {
    session.move_on()
    show_task()
  }

  <div class="row">
    <h2 id="verdict" tabindex="-1">{text}</h2>
    <div class="row end">
      children()
      <button class="primary" on.click={next()}>
        "Next source" <Icon name={icons.arrow_right}/>
      </button>
    </div>
  </div>
}

const flawless = "Ready for the shelf"

fn verdict(marking: Marking, mistakes: Int) -> Text {
  if marking.is_flawless() { flawless } else { "{mistakes} to correct" }
}

// A right answer may have been a lucky one, so it's worth saying why the rest didn't belong.
view PassedOver(source: Source) {
  live traps = source.traps()

  if not @traps.is_empty() {
    <ul class="passed-over" aria-label="Distractions">
      for trap in @traps {
        <li><strong>"You passed over the {trap.label}"</strong><p>{trap.lesson}</p></li>
      }
    </ul>
  }
}

// The row of four marks. `mistakes` has a count for each strand, and `marked` has those that could
// be judged.
view Marks(mistakes: [Int], marked: [Strand]) {
  <dl class="marks">
    for i, strand in Strand.all key i {
      <Mark strand={strand} mistakes={mistakes[i]} is_marked={marked.has(strand)}/>
    }
  </dl>
}

view Mark(strand: Strand, mistakes: Int, is_marked: Bool) {
  live is_right = mistakes == 0 and is_marked

  <div data-strand={if mistakes > 0 { strand.name }} class.right={@is_right}>
    <dt>{strand.label}</dt>
    <dd>
      if @is_right {
        <Icon name={icons.check}/>
        "Right"
      } else if mistakes > 0 {
        {mistakes.with_noun("mistake", "mistakes")}
      } else {
        "Not marked"
      }
    </dd>
  </div>
}
