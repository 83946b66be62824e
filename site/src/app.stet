import widgets/dialog
import widgets/tabs
import widgets/tooltips
import ./session
import ./sources/skills { Skill, Task }
import ./views/answer { show_task }
import ./views/drill_screen { DrillScreen }
import ./views/guide { Guide }
import ./views/progress { Progress }

// No screen throws a student's progress away without asking.
claim before session.start_over() { dialog.confirm returned true }

// Nor does Practise drop an answer that's half written, since it can't be seen from there.
claim before session.practise(_) {
  session.has_draft() returned false or dialog.confirm returned true
}

// Nor do the buttons on House style.
claim before session.try_task(_) {
  session.has_draft() returned false or dialog.confirm returned true
}

table Screen | label: Str {
  drill      | "Drill"
  guide      | "House style"
  progress   | "Progress"
}

fn may_replace_source() -> Bool {
  not session.has_draft()
    or await dialog.confirm(
      "Drop your half-written answer?",
      detail: "Practising brings a new source, in place of the one that you’re working on.",
      accept: "Drop it and practise",
      is_destructive: true,
    )
}

view Page() {
  var screen = Screen.drill

  action practise(skill: Skill) {
    skip if running

    if not await may_replace_source() { return }
    session.practise(skill)
    show_drill()
  }

  action try_task(task: Task) {
    skip if running

    if not await may_replace_source() { return }
    session.try_task(task)
    show_drill()
  }

  fn show_drill() {
    @screen = :drill
    show_task()
  }

  <header class="masthead" id="top">
    <h1>"Citations From Title Pages"</h1>
    <tabs.Tabs
      id="screens"
      aria-label="Sections"
      items={Screen.all}
      selected={@screen}
      on.select={@screen = value}
    >
      view label(tab) { {tab.label} }
    </tabs.Tabs>
  </header>
  <main>
    <tabs.Panel id="screens">
      match @screen {
        :drill => <DrillScreen/>
        :guide => <Guide on.start={try_task(value)}/>
        :progress => <Progress on.practise={practise(value)}/>
      }
    </tabs.Panel>
  </main>
  <footer class="colophon">
    "Every source and person here is invented. Your answers stay in this browser."
  </footer>
  <dialog.ConfirmDialog/>
  <tooltips.Tooltips/>
}
