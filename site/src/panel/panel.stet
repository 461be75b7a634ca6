// The column beside the picture, where the season's work is done.
import ../session
import ./plot_card { PlotCard }
import ./winter { Improvements, WaterGauge }

pub view Panel() {
  <aside class="panel">
    <section class="leaf">
      <h2>"Winter"</h2>
      <WaterGauge/>
    </section>
    if session.selected is some(plot) {
      <PlotCard key={plot} plot={plot}/>
    } else {
      <section class="leaf"><Improvements/></section>
    }
  </aside>
}
