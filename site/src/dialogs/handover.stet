// The dialog in which one gardener's life is summed up, as the next takes over.
import widgets/dialog
import ../rules/calendar { Gardener }
import ../rules/legacy { lifework }
import ../session
import ../traits { Emblem }
import ../words

pub view Handover(leaving: Gardener) {
  live heir = Gardener.all[Int(leaving) + 1]

  <dialog.AlertDialog
    class="story"
    aria-label="The garden changes hands"
    on.close={session.finish_handover()}
  >
    <hgroup>
      <h2>"{leaving.title} lays down the rope"</h2>
      <p>
        "The garden passes to {@heir.title}, {@heir.kinship}, who will eat from palms that were planted for someone else."
      </p>
    </hgroup>
    <Lifework gardener={leaving}/>
    <footer>
      <button class="primary" on.click={session.finish_handover()}>
        "Carry on as {@heir.title}"
      </button>
    </footer>
  </dialog.AlertDialog>
}

pub view Lifework(gardener: Gardener) {
  live work = lifework(session.game, gardener)

  <div class="choice lifework">
    <Emblem nature={@work.finest?.nature}/>
    <span>
      <b>
        if @work.finest is some(finest) {
          "{gardener.title} found {session.game.book.title(finest.number)} {words.sex_and_sweetness(finest.nature)}"
        } else {
          "{gardener.title} found no new date"
        }
      </b>
      <small>
        "Sowed {@work.stones_sown.with_noun("stone", "stones")}, gave away {@work.orchards_begun.with_noun("offshoot", "offshoots")}, and harvested {@work.earnings.with_commas()} silver"
      </small>
    </span>
  </div>
}
