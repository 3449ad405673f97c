import widgets/tabs
import widgets/tooltips
import ./booth { Booth }
import ./club
import ./floor { Floor }
import ./lobby { DoorPolicy, Doors }

view Page() {
  <main class="club">
    <header class="marquee">
      <h1>"The Perfectly Average Club"</h1>
      <p>"Anyone unusual is shown the door. That makes someone else unusual."</p>
    </header>
    <div class="hall" data-room={club.room.name}>
      <Doors/>
      <tabs.Panel id="rooms" class="stage"><Floor/><Booth/></tabs.Panel>
      <DoorPolicy/>
    </div>
    <tooltips.Tooltips/>
  </main>
}
