// Tells the student why a source was chosen, and what the next one will bring back.
import icons { Icon }
import ../drill/record { passes_to_clear }
import ../session
import ../sources/skills { Skill }

// After a bad answer nearly everything is owed, and a list that long wouldn't be read.
const most_listed = 4

pub view Aims() {
  live aims = session.round.aims()

  if not @aims.is_empty() {
    <div class="retests" id="aims">
      <h3>
        <Icon name={icons.repeat}/>
        if session.round.purpose == :practice {
          "You asked to practise"
        } else {
          "This source retests"
        }
      </h3>
      <Skills skills={@aims}/>
      if session.chosen is some(kind) and session.round.rules_out(kind) {
        <small class="muted">
          "{kind.plural} can’t test “{@aims[0].label()}”, so this source is of another kind."
        </small>
      }
    </div>
  }
}

pub view Waiting() {
  live owed = session.record.queue.map(retest => retest.skill)

  if not @owed.is_empty() {
    <div class="retests" id="waiting">
      <h3><Icon name={icons.repeat}/>"Coming back until you get it right twice in a row"</h3>
      <Skills skills={@owed}/>
    </div>
  }
}

view Skills(skills: [Skill]) {
  <ul>
    for i, skill in skills.first_items(most_listed) key i {
      <li data-strand={skill.strand().name}>
        {skill.label()}
        if session.record.retest_of(skill) is some(retest) { <Passes passes={retest.passes}/> }
      </li>
    }
    if skills.size > most_listed { <li class="more">"and {skills.size - most_listed} more"</li> }
  </ul>
}

pub view Passes(passes: Int) {
  <span
    class="passes"
    role="img"
    aria-label="{passes} of {passes_to_clear} right since the mistake"
  >
    for i in 0..passes_to_clear { <i class.done={i < passes}></i> }
  </span>
}
