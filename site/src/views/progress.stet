// What the student has shown so far, strand by strand and skill by skill.
import fields
import extra/data_table
import widgets/dialog
import ../drill/record { Record }
import ../session
import ../sources/skills { Skill, Strand }
import ./retests { Passes }

// `at` is the skill's position among the record's tallies.
data TroubleSpot { at: Int, skill: Text, strand: Text, missed: Int, right: Int, status: Text }
TroubleSpot is fields.Fields

// The skills that have ever been missed, with those that are waiting for a retest first.
fn trouble_spots(record: Record) -> List<TroubleSpot> {
  var spots = List<TroubleSpot>()
  for at, tally in record.tallies {
    if tally.missed == 0 { continue }
    spots.push(TroubleSpot {
      at,
      skill: tally.skill.label(),
      strand: tally.skill.strand().label,
      missed: tally.missed,
      right: tally.right,
      status: if record.is_owed(tally.skill) { "Coming back" } else { "Cleared" },
    })
  }

  spots.sorted_by(spot => (spot.status == "Cleared", -spot.missed))
}

pub view Progress(on.practise: Skill) {
  live record = session.record

  action start_over() {
    skip if running

    detail = "This forgets your marks, and everything that’s waiting to come back."
    if await dialog.confirm(
      "Start over?",
      detail: detail,
      accept: "Forget it all",
      is_destructive: true,
    ) {
      session.start_over()
    }
  }

  <div class="screen">
    <section>
      <div class="row">
        <h2>"Your progress"</h2>
        if @record.answered > 0 {
          <button class="ghost end" on.click={start_over()}>"Start over"</button>
        }
      </div>
      <dl class="stats">
        <div><dt>"Tasks done"</dt><dd>"{@record.answered}"</dd></div>
        <div><dt>"Right first time"</dt><dd>"{@record.flawless}"</dd></div>
        <div><dt>"Right in a row"</dt><dd>"{@record.streak}"</dd></div>
        <div><dt>"Coming back"</dt><dd>"{@record.queue.size}"</dd></div>
      </dl>
      <div class="scores">
        for strand in Strand.all { <Score strand={strand} score={@record.score(strand)}/> }
      </div>
      <small class="muted">"Each skill counts once for every source on which it was marked."</small>
    </section>
    <section>
      <h2>"What has caught you out"</h2>
      <div class="sheet"><TroubleSpots record={@record} on.practise={on.practise(value)}/></div>
    </section>
  </div>
}

view Score(strand: Strand, score: (Int, Int)) {
  (right, tested) = score

  <div class="score" data-strand={strand.name}>
    <b>{strand.label}</b>
    <span>
      if tested == 0 { "Not marked yet" } else { "{right} of {tested} right" }
    </span>
    <div class="bar">
      if tested > 0 { <div style.width="{right * 100 / tested}%"></div> }
    </div>
  </div>
}

view TroubleSpots(record: Record, on.practise: Skill) {
  live columns = [
    data_table.column("skill", "Skill", cell_class: "wrap"),
    data_table.column("strand", "Marked under", width: 130),
    data_table.column("missed", "Missed", width: 90, numeric: true),
    data_table.column("right", "Right", width: 80, numeric: true),
    data_table.column("status", "Status", width: 185),
    data_table.actions_column("Practise", width: 110),
  ]

  live table =
    data_table.table(trouble_spots(record), spot => spot.skill, @columns, is_paged: false)

  <data_table.Table
    table={@table}
    label="What has caught you out"
    empty="Nothing yet. Whatever you miss will be listed here."
  >
    view cell(spot, field) {
      skill = record.tallies.get(spot.at)?.skill else return
      match field {
        "status" => <span class="status-cell">
          if record.retest_of(skill) is some(retest) { <Passes passes={retest.passes}/> }
          {spot.status}
        </span>
        "actions" => <button
          class="small"
          aria-label="Practise: {spot.skill}"
          on.click={on.practise(skill)}
        >
          "Practise"
        </button>
        else => "{@table.cell_text(spot, field)}"
      }
    }
  </data_table.Table>
}
