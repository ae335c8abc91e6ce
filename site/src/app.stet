import widgets/shortcuts
import widgets/tabs
import widgets/toasts
import widgets/tooltips
import ./downloads
import ./rules/example { example_family }
import ./rules/scripts { Scripts }
import ./studio
import ./studio/replacing
import ./studio/saving
import ./studio/selection
import ./views/inspector { Inspector }
import ./views/toolbar { Toolbar }
import ./views/chart { Chart }
import ./views/marks { Marks }
import ./views/sentence { Sentences }
import ./views/story { Story }
import ./views/tree { Tree }

// studio.stet has the steps of a change that these claims name.

// Every control changes no more than it says. Only opening a family, undo and redo replace it all.
claim before studio.take_step(reach, before, after, _) { reach.allows(before, after) }

claim never uses studio.show except [
  studio.take_step,
  studio.replace_family,
  studio.undo_change,
  studio.redo_change,
]

claim never uses replacing.open_family except [toolbar.Toolbar]

// Starting or opening a family never replaces the writer's work without her say.
claim before studio.replace_family(before, after) {
  before == after
    or before == example_family()
    or replacing.close_question(:replace) returned some(after)
    or (replacing.close_question(:save_and_replace) returned some(after)
      and downloads.save_family(before) returned _)
}

claim never uses studio.replace_family except [replacing.open_family, replacing.answer]
claim never uses replacing.close_question except [toolbar.ReplaceDialog]

// The page only turns to a family that it has just saved or loaded, and shows each that it saves.
claim before studio.draw(shown) { saving.save(shown) returned _ or saving.load returned shown }

claim never uses Scripts.updated except [studio.draw]
claim never uses saving.save except [studio.show]
claim never uses Storage.set except [saving.save, saving.set_sentence]

table Panel | label: Str {
  sentence  | "Your sentence"
  chart     | "Comparison chart"
  story     | "Life of a letter"
  marks     | "Marks"
}

type Command = undo | redo

const commands = [
  shortcuts.Command { id: Command.undo, label: "Undo", keys: "mod+z" },
  shortcuts.Command { id: Command.redo, label: "Redo", keys: "mod+shift+z" },
]

view Page() {
  var listener = shortcuts.Listener()

  fn press(key: KeyEvent) {
    match @listener.press(key, commands) {
      some(:undo) => studio.undo_change()
      some(:redo) => studio.redo_change()
      none => {}
    }
  }

  <div class="page light" on.keydown={press(event)}>
    <header class="masthead">
      <hgroup>
        <h1>"Daughters of an Alphabet"</h1>
        <p>
          "Invent a script, hand it down, and see what the scribes make of it. Pick any script to change it."
        </p>
      </hgroup>
      <Toolbar/>
    </header>
    if saving.is_unsaved {
      <div class="alert danger unsaved" role="alert">
        <p>"Your changes couldn't be saved. A reload would lose them."</p>
        <button class="small" on.click={downloads.save_family(studio.family)}>
          "Download the family"
        </button>
      </div>
    }
    if saving.is_save_unreadable {
      <div class="alert warning row">
        <p>"The family in this browser couldn’t be read, so this is the example."</p>
        <button class="small" on.click={saving.download_unreadable_save()}>
          "Download the saved text"
        </button>
      </div>
    }
    <main>
      <Tree/>
      <Inspector id={selection.script_id}/>
      <Results/>
    </main>
    <toasts.ToastList/>
    <tooltips.Tooltips/>
  </div>
}

view Results() {
  var panel = Panel.sentence

  <section class="results">
    <tabs.Tabs
      id="results"
      aria-label="Results"
      items={Panel.all}
      selected={@panel}
      on.select={@panel = value}
    >
      view label(item) { {item.label} }
    </tabs.Tabs>
    <tabs.Panel id="results">
      match @panel {
        :sentence => <Sentences/>
        :chart => <Chart/>
        :story => <Story/>
        :marks => <Marks/>
      }
    </tabs.Panel>
  </section>
}
