import widgets/tabs
import ./views/chart { Chart }
import ./views/sentence { Sentences }
import ./views/tree { Tree }

table Panel | label: Str {
  sentence  | "Your sentence"
  chart     | "Comparison chart"
}

view Page() {
  <div class="page light">
    <header class="masthead">
      <hgroup>
        <h1>"Daughters of an Alphabet"</h1>
        <p>"Invent a script, hand it down, and see what the scribes make of it."</p>
      </hgroup>
    </header>
    <main>
      <Tree/>
      <Results/>
    </main>
  </div>
}

view Results() {
  var panel = Panel.sentence

  <section class="results">
    <tabs.Tabs
      id="results"
      aria-label="Results"
      items={Panel.all}
      selected={@panel}
      on.select={@panel = value}
    >
      view label(item) { {item.label} }
    </tabs.Tabs>
    <tabs.Panel id="results">
      match @panel {
        :sentence => <Sentences/>
        :chart => <Chart/>
      }
    </tabs.Panel>
  </section>
}
