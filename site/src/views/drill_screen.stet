import ../session
import ./answer { AnswerForm }
import ./desk { Desk }
import ./guide { Reminder }
import ./result { Result }
import ./retests { Aims }

// This is kept outside the view, so that it lasts from one tab and one source to the next.
var shows_example = true

pub view DrillScreen() {
  <div class="drill">
    if session.round.is_open() {
      <div class="task">
        <h2>"Write the reference for this {session.round.kind.name}"</h2>
        <p class="muted">
          "Not everything on these pages belongs in it. Your choice of facts is marked apart from their order and punctuation."
        </p>
        <Aims/>
      </div>
    }
    <Desk source={session.source} marking={session.marking}/>
    if session.marking is some(marking) {
      <Result marking={marking}/>
    } else {
      <AnswerForm/>
      <Reminder kind={session.round.kind} is_shown={edit @shows_example}/>
    }
  </div>
}
