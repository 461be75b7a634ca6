// Seven Years to a Date: three gardeners raise an oasis of date palms.
import widgets/toasts
import ./panel/panel { Panel }
import ./picture/oasis { Oasis }
import ./picture/tags { Tags }
import ./session

view Page() {
  <main class="light">
    <h1>"Seven Years to a Date"</h1>
    <div class="stage">
      <Oasis game={session.game} selected={session.selected} on.select={session.select(value)}/>
      <Tags/>
    </div>
    <Panel/>
    <toasts.ToastList/>
  </main>
}
