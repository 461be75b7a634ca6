// Seven Years to a Date: three gardeners raise an oasis of date palms.
import widgets/dialog
import widgets/toasts
import widgets/tooltips
import ./dialogs/handover { Handover }
import ./dialogs/naming { Naming }
import ./masthead { Masthead }
import ./panel/panel { Panel }
import ./picture/oasis { Oasis }
import ./picture/tags { ClimbButtons, Tags }
import ./records/records { Records }
import ./session

view Page() {
  <main class="light">
    <Masthead/>
    <div class="stage">
      <Oasis
        game={session.game}
        selected={session.selected}
        climbing={session.climbing}
        on.select={session.select(value)}
      />
      <Tags/>
      <ClimbButtons/>
    </div>
    <Panel/>
    <Records/>
    if session.naming is some(variety) { <Naming key={variety.number} variety={variety}/> }
    if session.leaving is some(gardener) { <Handover leaving={gardener}/> }
    <dialog.ConfirmDialog/>
    <toasts.ToastList/>
    <tooltips.Tooltips/>
  </main>
}
