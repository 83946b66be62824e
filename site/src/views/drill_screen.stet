// The source on one side, and on the other either the answer or how it was marked.
import ../house/style { Kind }
import ../marking/corrections { corrections }
import ../session
import ./answer { AnswerForm }
import ./notes { Corrections }
import ./desk { Desk }
import ./gaps { GapForm }
import ./guide { Reminder }
import ./result { FilingResult, Result }
import ./retests { Aims }

// This is kept outside the view, so that it lasts from one tab and one source to the next.
var shows_example = true

pub view DrillScreen() {
  <div class="drill">
    <KindChoice/>
    if session.round.is_open() { <Task/> }
    <Desk source={session.source} marking={session.marking}/>
    if session.list is some(filing) {
      if session.round.gap is some(gap) and not session.round.is_open() {
        <FilingResult filing={filing} gap={gap}/>
      } else {
        <GapForm filing={filing}/>
      }
    } else if session.marking is some(marking) {
      <Result marking={marking}/>
    } else {
      <AnswerForm/>
      if session.round.stage == :correcting {
        <StillToCorrect/>
      } else {
        <Reminder
          kind={session.round.kind}
          form={session.source.form}
          is_shown={edit @shows_example}
        />
      }
    }
  </div>
}

view KindChoice() {
  <label class="kind-choice">
    "Kind of source"
    <select value={session.chosen} on.change={session.choose(value)}>
      <option value="">"All kinds"</option>
      for kind in Kind.all {
        <option value={kind.name}>{kind.plural}</option>
      }
    </select>
  </label>
}

view Task() {
  <div class="task">
    if session.round.stage == :correcting {
      <h2>"Correct your {session.source.form.noun}"</h2>
      <p class="muted">
        "Each note goes away as you mend it. Only your first answer counts towards your progress."
      </p>
    } else if session.round.task == :citation {
      <h2>"Cite this {session.round.kind.name} in the text"</h2>
      <p class="muted">
        "You’re quoting the sentence on the inside page. Write the citation that follows it, brackets and all."
      </p>
      <Aims/>
    } else if session.round.task == :filing {
      <h2>"File this {session.round.kind.name} in the list"</h2>
      <p class="muted">
        "Work out how its reference would begin, and pick the gap where it belongs. The list goes by the first author’s name, and then by year."
      </p>
      <Aims/>
    } else {
      <h2>"Write the reference for this {session.round.kind.name}"</h2>
      <p class="muted">
        "Not everything on these pages belongs in it. Your choice of facts is marked apart from their order and punctuation."
      </p>
      <Aims/>
    }
  </div>
}

view StillToCorrect() {
  live found = corrections(session.round.marking())

  <div>
    <p role="status" class="success">
      if @found.is_empty() { "That’s everything mended." }
    </p>
    <Corrections found={@found}/>
  </div>
}
