// Follows one guest through all three rooms, and tries other numbers for them.
import widgets/toasts
import ./club
import ./comparison
import ./numbers { Misread }
import ./rooms

pub view WhatIf() {
  live guests = club.entered.guests
  live by_name = club.entered.everyone().sorted_by(guest => @guests[guest].name[..])

  <section class="what-if" aria-label="What if">
    <select aria-label="Follow a guest" value={club.followed} on.change={club.follow(value)}>
      <option value="">"Follow a guest…"</option>
      for guest in @by_name { <option value={guest}>{@guests[guest].name}</option> }
    </select>
    if club.followed is some(guest) {
      <Trial key={guest} guest={guest}/>
    } else {
      <p class="hint">"Or drag anyone along the floor, and watch the ropes chase them."</p>
    }
    if not club.moved.is_empty() {
      <button class="put-back" on.click={club.put_back()}>
        "Put back {club.moved.size.with_noun("guest", "guests")}"
      </button>
    }
  </section>
}

view Trial(guest: Int) {
  live tried = club.list.guests[guest].value
  live real = club.entered.guests[guest].value

  <label class="trial">
    "What if"
    <input
      value={numbers.write_plain(@tried, club.list.places)}
      on.change={try_number(guest, value)}
    />
  </label>
  if club.moved.has(guest) {
    <p class="hint real">"Really {club.entered.amount(@real)}"</p>
  }
  <ul class="fates">
    for night in club.nights key night.rule().name {
      <li data-room={night.rule().name}>
        <small>{rooms.name(night.rule())}</small><b>{comparison.fate(night, guest)}</b>
      </li>
    }
  </ul>
}

fn try_number(guest: Int, text: Str) {
  number = numbers.read(text.trim()) catch misread { return refuse(guest, misread) }
  if not club.try_number(guest, number) { refuse(guest, :too_many_digits) }
}

fn refuse(guest: Int, reason: Misread) {
  example = numbers.write_plain(club.entered.guests[guest].value, club.entered.places)
  message = match reason {
    :not_a_number | :unclear_comma => "Try a number like {example}, with a point for any decimals."
    :too_many_decimals =>
      "That number has more than {numbers.max_places} decimals. Try a rounder one."
    :too_many_digits =>
      "With that number, the list would need more than 12 digits. Try a shorter one."
  }

  toasts.show(message, kind: :warning)
}
