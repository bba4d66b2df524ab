// An item's line: how many are waiting, and who they are if that may be shown.
import avatar { Avatar }
import ../../src/cards { Card }
import ./my_part { has_time_to_gain }
import ./wording

pub view LinePanel(card: Card) {
  live line = card.line

  if @line.size == 0 { return }
  <section class="card stack line">
    <hgroup>
      <h2>"The line"</h2>
      <p>
        "{@line.size.with_noun("parent is", "parents are")} waiting."
        if @line.my_place is some(place) { " You're {wording.ordinal(place)}." }
        if has_time_to_gain(card) { " You can't keep it longer while anyone is in line." }
      </p>
    </hgroup>
    if not @line.parents.is_empty() {
      <ol class="list">
        for i, parent in @line.parents key parent.id {
          <li>
            <Avatar name={parent.name}/>
            <div>
              <strong>{parent.name}</strong><small>"{wording.ordinal(i + 1)} in line"</small>
            </div>
            if @line.kept_for == parent { <span class="badge primary">"Their turn"</span> }
          </li>
        }
      </ol>
    }
  </section>
}
