// Which guest list is on the floor, and the one that's kept in this browser.
import storage
import ./clock
import ./club
import ./guest_list { GuestList, Sheet }
import ./samples { Sample }

pub type Source = sample(Sample) | own

pub var source = Source.sample(:commutes)

live saved = storage.slot("own-list", Sheet {})
pub live own_list = guest_list.try_read(@saved.value)

task return_to_own_list { open_own() }

fn open(source: Source, list: GuestList) {
  @source = source
  club.admit(list)
  clock.start_over()
}

pub fn open_sample(sample: Sample) { open(:sample(sample), sample.list()) }

pub fn open_own() {
  if @own_list is some(list) { open(:own, list) }
}

// Returns false, and changes nothing, if the sheet can't be read.
pub fn save_and_open(sheet: Sheet) -> Bool {
  list = guest_list.try_read(sheet) else return false
  @saved.set(sheet)
  open(:own, list)
  true
}
