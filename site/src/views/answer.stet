// Where the student writes the reference or the citation.
import ../session

// The longest right answer is about a third of this.
const max_answer = 600

pub view AnswerForm() {
  fn check() {
    if session.round.answer.is_blank() { return }
    session.hand_in()
    Window.focus("verdict")
  }

  <form class="answer" on.submit={check()}>
    <label>
      "Your {session.source.form.noun}"
      <textarea
        id="answer"
        maxlength={max_answer}
        spellcheck="false"
        autocomplete="off"
        autocapitalize="off"
        value={session.round.answer}
        on.input={session.write(value)}
        on.keydown.enter.prevent={check()}
      ></textarea>
    </label>
    <div class="row">
      <button class="primary" disabled={session.round.answer.is_blank()}>"Mark it"</button>
      <small class="muted wide-only">"or press Enter"</small>
      <button type="button" class="ghost end" on.click={session.move_on()}>"Skip this one"</button>
    </div>
  </form>
}
