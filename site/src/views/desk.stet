// The source as it lies on the desk: its pages, and the slip that states each name's kind.
import ../house/names { Name }
import ../house/style { Kind }
import ../marking/highlights { highlight }
import ../marking/marking { Marking }
import ../sources/source { Item, Line, Source }

table captions(kind: Kind) -> (Str, Str) {
  :book    => ("Title page", "Back of the title page")
  :chapter => ("Title page", "Contents")
  :article => ("Cover", "First page of the article")
  :thesis  => ("Title page", "Approval sheet")
}

// With a marking, the pages show which of their facts were wanted.
pub view Desk(source: Source, marking: Marking?) {
  <section class="desk" aria-label="The source">
    if not source.inside.is_empty() {
      <Leaf
        caption="Inside page, in a PDF reader"
        lines={source.inside}
        marking={marking}
        class="inside"
      />
    }
    <div class="spread kind-{source.kind.name}">
      <Leaf caption={captions(source.kind).0} lines={source.front} marking={marking} class="front"/>
      <Leaf caption={captions(source.kind).1} lines={source.back} marking={marking} class="back"/>
    </div>
    if marking is not none { <Legend/> }
    <Slip names={source.names()}/>
  </section>
}

view Leaf(caption: Str, lines: [Line], marking: Marking?, ...figure) {
  <figure ...>
    <figcaption>{caption}</figcaption>
    <div class="leaf">
      for i, block in lines.chunks_by(line => line.look) key i {
        <div class="look-{block[0].look.name}">
          if block[0].look == :marked_entry { <b class="flag">"Cite this chapter"</b> }
          for j, row in rows(block) key j {
            <span class="line">
              for k, line in row key k { <Printed line={line} marking={marking}/> }
            </span>
          }
        </div>
      }
    </div>
  </figure>
}

// Groups each line that runs on with the next.
fn rows(lines: [Line]) -> List<List<Line>> {
  var found = List<List<Line>>()
  for i, line in lines {
    if i == 0 or not lines[i - 1].runs_on { found.push([]) }
    found[found.size - 1].push(line)
  }

  found
}

view Printed(line: Line, marking: Marking?) {
  {line.before}
  if line.item is some(item) {
    <span
      class="fact"
      data-highlight={marking.map(it => highlight(it, item).name)}
      data-tip={if marking is not none { tip(item) }}
      tabindex={if marking is not none { 0 }}
    >
      {item.fact.printed()}
    </span>
  }
  {line.after}
}

fn tip(item: Item) -> Text {
  match item.role {
    :wanted(field) => field.label
    :decoy(trap) => trap.lesson
  }
}

view Legend() {
  <p class="legend">
    <span data-highlight="found">"Wanted"</span>
    <span data-highlight="overlooked">"Wanted, and missed"</span>
    <span data-highlight="avoided">"Distraction"</span>
    <span data-highlight="taken">"Distraction that you took"</span>
  </p>
}

view Slip(names: [Name]) {
  <aside class="slip" aria-label="Cataloguer’s slip">
    <h3>"Cataloguer’s slip " <span>"Go by this, and not by how a name is spelled."</span></h3>
    <ul>
      for i, name in names key i {
        <li>
          <b>{name.kind().label}</b>
          <div>
            for j, (word, meaning) in name.explained() key j {
              <span class="word">"{word} " <small>"{meaning} "</small></span>
            }
          </div>
        </li>
      }
    </ul>
  </aside>
}
