// Two counts and their total, as in "7 inside (88%) + 1 outside (12%) = 8 (100%)".

pub view Sum(counts: (Int, Int), words: (Str, Str), shares: (Int, Int), ...p) {
  <p ... class="sum">
    <span><b>{counts.0}</b>" {words.0} ({shares.0}%)"</span>
    " "
    <span>"+ "<b>{counts.1}</b>" {words.1} ({shares.1}%)"</span>
    " "
    <span>"= {counts.0 + counts.1} (100%)"</span>
  </p>
}
