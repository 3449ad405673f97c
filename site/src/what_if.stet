// Follows one guest through all three rooms, and tries other numbers for them.
import widgets/toasts
import ./club
import ./comparison
import ./numbers
import ./rooms

pub view WhatIf() {
  live guests = club.entered.guests
  live by_name = club.entered.everyone().sorted_by(guest => @guests[guest].name[..])

  <section class="what-if" aria-label="What if">
    <select aria-label="Follow a guest" value={club.followed} on.change={club.follow(value)}>
      <option value="">"Follow a guest…"</option>
      for guest in @by_name { <option value={guest}>{@guests[guest].name}</option> }
    </select>
    if club.followed is some(guest) {
      <Trial key={guest} guest={guest}/>
    } else {
      <p class="hint">"Or drag anyone along the floor, and watch the ropes chase them."</p>
    }
    if club.moved_count > 0 {
      <button class="put-back" on.click={club.put_back()}>
        "Put back {club.moved_count.with_noun("guest", "guests")}"
      </button>
    }
  </section>
}

view Trial(guest: Int) {
  live tried = club.list.guests[guest].value
  live real = club.entered.guests[guest].value

  <label class="trial">
    "What if"
    <input
      value={numbers.write_plain(@tried, club.list.places)}
      on.change={try_number(guest, value)}
    />
  </label>
  if @tried != @real { <p class="hint real">"Really {club.list.amount(@real)}"</p> }
  <ul class="fates">
    for night in club.nights key night.rule().name {
      <li data-room={night.rule().name}>
        <small>{rooms.name(night.rule())}</small><b>{comparison.fate(night, guest)}</b>
      </li>
    }
  </ul>
}

fn try_number(guest: Int, text: Str) {
  number = numbers.read(text.trim()) catch _ { return refuse(guest) }
  club.move(guest, number.in_places(club.list.places) else return refuse(guest))
}

fn refuse(guest: Int) {
  example = numbers.write_plain(club.entered.guests[guest].value, club.list.places)
  toasts.show(
    "Try a number like {example}, with no more decimals and at most 12 digits.",
    kind: :warning,
  )
}
