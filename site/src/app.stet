import widgets/tooltips
import ./views/drill_screen { DrillScreen }

view Page() {
  <header class="masthead" id="top">
    <h1>"Citations From Title Pages"</h1>
  </header>
  <main><DrillScreen/></main>
  <tooltips.Tooltips/>
}
