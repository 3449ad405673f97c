import widgets/tabs
import widgets/toasts
import widgets/tooltips
import ./booth { Booth }
import ./clock
import ./club
import ./drag
import ./editor
import ./everything { Everything }
import ./floor { Floor }
import ./ledger { Ledger }
import ./list_bar { ListBar }
import ./lists
import ./lobby { DoorPolicy, Doors }
import ./question_bar { Absentees, QuestionBar }
import ./terraces { Terraces }
import ./what_if { WhatIf }

// The page sends no request, so a class's names and numbers stay in the browser.
claim never uses network

// A reload sends the address to the server, so the only change to it is to take a link's list off.
claim never uses Nav except [lists.page_address, lists.forget_invitation]

// Only the editor saves anything, so trying a what-if or opening a link leaves your list alone.
claim never uses Storage.set except [editor.Editor]

view Page() {
  <main class="club" on.keydown.escape={drag.cancel()}>
    <header class="marquee">
      <hgroup>
        <h1>"The Perfectly Average Club"</h1>
        <p>"Anyone unusual is shown the door. That makes someone else unusual."</p>
      </hgroup>
      <ListBar/>
    </header>
    if club.question is some(question) { <QuestionBar question={question}/> }
    <div class="hall" data-room={club.room.name}>
      <Doors/>
      <tabs.Panel id="rooms" class="stage"><Floor/><Booth/></tabs.Panel>
      <DoorPolicy/>
      <WhatIf/>
    </div>
    if club.question is some(question) { <Absentees question={question}/> }
    <Results/>
    <tooltips.Tooltips/>
    <toasts.ToastList/>
  </main>
}

view Results() {
  <section class="results" aria-label="Results">
    <h2>"When each guest was shown the door"</h2>
    if clock.shows_results {
      <Terraces/>
      <h2>"Who survives which definition"</h2>
      <Ledger/>
      if club.questions.size > 1 {
        <h2>"Who is average at everything"</h2>
        <Everything/>
      }
    } else {
      <div class="teaser">
        <p>"At closing time, all three evenings unfold here as terraces."</p>
        <button on.click={clock.skip_to_closing()}>"Unfold the terraces"</button>
      </div>
    }
  </section>
}
