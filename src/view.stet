// What the screen shows, and what each key does.
import extra/term_ui as ui
import ./app { App }

pub fn show(edit app: App) {
  ui.panel("Coteau Gophers", height: :fill, () => {
    ui.label("Child Att Def")
    for child in app.children {
      ui.label("{child.name.pad_end(5)}  {child.talent.attack}  {child.talent.defence}")
    }
  })

  if ui.is_pressed(:char('q'), help: "quit") { ui.quit() }
  ui.key_help()
}
