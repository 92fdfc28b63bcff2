// The claims that may be for the same loss as this one, which only staff are shown.
import calls
import locale
import widgets/dialog
import ../../share/money { dollars }
import ../../src/marks { Neighbor }
import ../../src/overview { Overview }
import ./typed { Typed }

pub view NearClaims(file: Overview, neighbors: List<Neighbor>) {
  if neighbors.is_empty() { return }
  <div class="card stack near-claims">
    <h2>"Near claims"</h2>
    <p class="muted">
      "These are within a week of this one, for the same policyholder or address. Once either of a "
      "pair has paid, the other can't until a manager marks them as separate losses."
    </p>
    for neighbor in neighbors { <NearClaim file={file} neighbor={neighbor}/> }
  </div>
}

view NearClaim(file: Overview, neighbor: Neighbor) {
  var is_marking = false
  live other = neighbor.summary

  <div class="stack neighbor">
    <div class="captioned">
      <a href="/claims/{@other.id}"><Typed text={@other.holder}/>" · {@other.reference}"</a>
      <small>"{@other.loss.cause.label} at " <Typed text={@other.loss.address}/></small>
      <small>"{locale.date(@other.loss.date)} · {dollars(@other.paid)} paid"</small>
    </div>
    if neighbor.mark is some(mark) {
      <div class="captioned mark">
        <span class="badge success">"Separate losses"</span>
        <p class="reason"><Typed text={mark.reason}/></p>
        <small><Typed text={mark.author}/>", {locale.date_time(mark.at)}"</small>
      </div>
    } else {
      <div class="spread">
        <span class="badge" class.warning={@other.paid > 0}>"Not marked"</span>
        if neighbor.may_mark {
          <button
            class="small"
            aria-label="Mark {@other.reference} as a separate loss"
            on.click={@is_marking = true}
          >
            "Mark as separate"
          </button>
        }
      </div>
    }
    if @is_marking and neighbor.may_mark {
      <MarkDialog file={file} neighbor={neighbor} on.close={@is_marking = false}/>
    }
  </div>
}

view MarkDialog(file: Overview, neighbor: Neighbor, on.close) {
  live decision = calls.deciding_on(neighbor.pair)
  live other = neighbor.summary

  <dialog.Dialog aria-label="Separate losses" on.close={on.close()}>
    <form
      on.submit={
        await Server.marks.add(file.id, neighbor.id, @decision.seen, form)
        await on.close()
      }
    >
      <h2>"Are these separate losses?"</h2>
      <ul class="list">
        <li>
          <div>
            "{file.loss.cause.label} at " <Typed text={file.loss.address}/>
            <small>
              <Typed text={file.holder}/>" · {locale.date(file.loss.date)} · {file.reference}"
            </small>
          </div>
        </li>
        <li>
          <div>
            "{@other.loss.cause.label} at " <Typed text={@other.loss.address}/>
            <small>
              <Typed text={@other.holder}/>" · {locale.date(@other.loss.date)} · {@other.reference}"
            </small>
          </div>
        </li>
      </ul>
      <p class="muted">"Both can then be paid in full. A mark can't be taken back."</p>
      <div>
        <label>"Reason, for staff" <textarea name="reason" rows="2" required></textarea></label>
      </div>
      <footer>
        <button type="button" on.click={on.close()}>"Cancel"</button>
        <button class="primary">"Mark them"</button>
      </footer>
    </form>
  </dialog.Dialog>
}
