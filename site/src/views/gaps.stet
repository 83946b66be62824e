// The list that a source is filed in: with its gaps to pick from, and then with the source in
// place.
import ../filing/filing { Filing, Gap, list_size }
import ../filing/reasons { describe }
import ../house/style { write }
import ../session
import ./answer { AnswerButtons, check }

pub view GapForm(filing: Filing) {
  <form class="filing" on.submit={check()}>
    <div class="sheet shelf" role="radiogroup" aria-label="Where it goes in the list">
      <h3>"References"</h3>
      for gap in 0..=list_size {
        <GapChoice gap={gap} place={describe(filing, gap)}/>
        if filing.others.get(gap) is some(work) { <p class="entry">{write(work.parts)}</p> }
      }
    </div>
    <AnswerButtons/>
  </form>
}

view GapChoice(gap: Gap, place: Str) {
  live is_picked = session.round.gap == gap

  <label class="gap">
    <input
      type="radio"
      name="gap"
      id={if gap == 0 { "answer" }}
      aria-label={place}
      checked={@is_picked}
      on.change={session.pick(gap)}
      on.keydown.enter.prevent={check()}
    />
    <span aria-hidden="true">
      if @is_picked { "File it here" }
    </span>
  </label>
}

pub view Filed(filing: Filing, picked: Gap) {
  <div class="sheet shelf">
    <h3>"References"</h3>
    for gap in 0..=list_size {
      if gap == filing.right_gap() {
        <div class="own">
          <b>"It goes here"</b><p class="entry" id="expected">{write(filing.own.parts)}</p>
        </div>
      } else if gap == picked {
        <p class="wrong-gap" data-strand={filing.mistake_at(gap)?.strand().name}>
          "You put it here"
        </p>
      }
      if filing.others.get(gap) is some(work) { <p class="entry">{write(work.parts)}</p> }
    }
  </div>
}
