// The family's records, under the picture.
import widgets/tabs
import ./chronicle { Chronicle }
import ./valley { Valley }
import ./varieties { Varieties }

table Record | title: Str {
  varieties  | "Varieties"
  valley     | "The valley"
  chronicle  | "Chronicle"
}

pub view Records() {
  var shown = Record.varieties

  <section class="leaf records" aria-label="Records">
    <tabs.Tabs
      id="records"
      aria-label="Records"
      items={Record.all}
      selected={@shown}
      on.select={@shown = value}
    >
      view label(record) { {record.title} }
    </tabs.Tabs>
    <tabs.Panel id="records">
      match @shown {
        :varieties => <Varieties/>
        :valley => <Valley/>
        :chronicle => <Chronicle/>
      }
    </tabs.Panel>
  </section>
}
