// Seven Years to a Date: three gardeners raise an oasis of date palms.
import widgets/dialog
import widgets/shortcuts
import widgets/toasts
import widgets/tooltips
import ./commands
import ./dialogs/handover { Handover }
import ./dialogs/help { Help }
import ./dialogs/naming { Naming }
import ./masthead { Masthead }
import ./panel/panel { Panel }
import ./picture/oasis { Oasis }
import ./picture/tags { ClimbButtons, Tags }
import ./records/records { Records }
import ./session

view Page() {
  var listener = shortcuts.Listener()

  // A key that's held down would run through the years with nobody tending the garden.
  fn hear(key: KeyEvent) {
    if key.repeat { return }
    if @listener.press(key, commands.commands) is some(chosen) { commands.run(chosen) }
  }

  <main class="light" on.keydown={hear(event)}>
    <Masthead/>
    <div class="stage">
      <Oasis
        game={session.game}
        selected={session.selected}
        climbing={session.climbing}
        on.select={session.select(value)}
      />
      <Tags/>
      <ClimbButtons/>
    </div>
    <Panel/>
    <Records/>
    if session.naming is some(variety) { <Naming key={variety.number} variety={variety}/> }
    if session.leaving is some(gardener) { <Handover leaving={gardener}/> }
    if commands.is_help_open { <Help/> }
    <dialog.ConfirmDialog/>
    <toasts.ToastList/>
    <tooltips.Tooltips/>
  </main>
}
