import widgets/tooltips
import ./booth { Booth }
import ./club
import ./floor { Floor }

view Page() {
  <main class="club">
    <header class="marquee">
      <h1>"The Perfectly Average Club"</h1>
      <p>"Anyone unusual is shown the door. That makes someone else unusual."</p>
    </header>
    <div class="hall" data-room={club.room.name}>
      <div class="stage"><Floor/><Booth/></div>
    </div>
    <tooltips.Tooltips/>
  </main>
}
