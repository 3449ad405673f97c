// Three groups that add up to everyone, each on a card with its count and its percentage.
import ./shares

pub data Group { title: Text, members: List<Int> }

// A verdict has a few names beside its count. A group has all of its names below, where there's
// room.
pub table Style | row_class: Literal | card_class: Literal {
  verdict       | "verdicts"         | "verdict"
  group         | "groups"           | "group"
}

pub view Cards(groups: [Group; 3], style: Style, names: view(Group)) {
  live split =
    shares.of_three(groups[0].members.size, groups[1].members.size, groups[2].members.size)

  <div class={style.row_class}>
    for i, share in [@split.0, @split.1, @split.2] key i {
      <div class={style.card_class}>
        <span class="tally"><b>{groups[i].members.size}</b>" ({share}%)"</span>
        <h3>{groups[i].title}</h3>
        <div class="names">names(groups[i])</div>
      </div>
    }
  </div>
}
