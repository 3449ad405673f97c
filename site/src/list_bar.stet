// The row of guest lists to choose from.
import icons { Icon }
import ./editor { Editor }
import ./lists
import ./samples { Sample }

pub view ListBar() {
  var is_editing = false

  <div class="list-bar" role="group" aria-label="Guest lists">
    for sample in Sample.all {
      <button
        class="choice"
        aria-pressed={lists.source == :sample(sample)}
        on.click={lists.open_sample(sample)}
      >
        {sample.label}
      </button>
    }
    if lists.own_party is not none {
      <button class="choice" aria-pressed={lists.source == :own} on.click={lists.open_own()}>
        "Your list"
      </button>
    }
    <button class="edit" on.click={@is_editing = true}>
      <Icon name={icons.pencil}/>
      if lists.own_form is none { "Enter your own" } else { "Edit your list" }
    </button>
    <button
      class="icon ghost"
      aria-label="Copy a link"
      data-tip="Copy a link to this list"
      on.click={lists.copy_link()}
    >
      <Icon name={icons.link}/>
    </button>
  </div>
  if @is_editing { <Editor on.close={@is_editing = false}/> }
}
