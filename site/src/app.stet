import widgets/dialog
import widgets/tabs
import widgets/tooltips
import ./session
import ./sources/skills { Skill }
import ./views/drill_screen { DrillScreen }
import ./views/guide { Guide }
import ./views/progress { Progress }

// No screen throws a student's progress away without asking.
claim before session.start_over() { dialog.confirm returned true }

// Nor does Practise drop an answer that's half written, since it can't be seen from there.
claim before session.practise(_) {
  session.has_draft() returned false or dialog.confirm returned true
}

table Screen | label: Str {
  drill      | "Drill"
  guide      | "House style"
  progress   | "Progress"
}

view Page() {
  var screen = Screen.drill

  action practise(skill: Skill) {
    skip if running

    if session.has_draft() {
      is_agreed = await dialog.confirm(
        "Drop your half-written answer?",
        detail: "Practising brings a new source, in place of the one that you’re citing.",
        accept: "Drop it and practise",
        is_destructive: true,
      )

      if not is_agreed { return }
    }

    session.practise(skill)
    @screen = :drill
    Window.focus("answer")
  }

  <header class="masthead" id="top">
    <h1>"Citations From Title Pages"</h1>
    <tabs.Tabs
      id="screens"
      aria-label="Sections"
      items={Screen.all}
      selected={@screen}
      on.select={@screen = value}
    >
      view label(tab) { {tab.label} }
    </tabs.Tabs>
  </header>
  <main>
    <tabs.Panel id="screens">
      match @screen {
        :drill => <DrillScreen/>
        :guide => <Guide/>
        :progress => <Progress on.practise={practise(value)}/>
      }
    </tabs.Panel>
  </main>
  <footer class="colophon">
    "Every source and person here is invented. Your answers stay in this browser."
  </footer>
  <dialog.ConfirmDialog/>
  <tooltips.Tooltips/>
}
