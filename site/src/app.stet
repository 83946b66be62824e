import ./session
import ./views/desk { Desk }

view Page() {
  <header class="masthead">
    <h1>"Citations From Title Pages"</h1>
  </header>
  <main class="drill"><Desk source={session.source}/></main>
}
