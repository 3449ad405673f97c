// A fate, as it's shown in a table's cell.
import ./fates { Fate }

pub view FateLabel(fate: Fate, ...span) {
  <span ... class="fate-label" class.stayed={fate == :stayed} class.absent={fate == :absent}>
    {fate.text()}
  </span>
}
