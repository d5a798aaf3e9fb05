// The family's name and time zone, and deleting it.
import editing { Draft }
import text_search
import widgets/combobox
import widgets/dialog
import widgets/toasts
import ../../src/families { Roster }
import ./layout { Field }

pub view SettingsPanel(roster: Roster, time_zones: List<Text>) {
  var draft = Draft.of(roster.settings)

  fn delete() {
    detail = "All of its boards and treats go too, for good."
    if await dialog.confirm(
      "Delete {roster.settings.name}?",
      detail,
      accept: "Yes, delete",
      is_destructive: true,
    ) {
      await Server.families.delete()
    }
  }

  <section class="panel">
    <h2>"Settings"</h2>
    <form
      edits={edit @draft}
      key={1}
      on.submit={
        await Server.families.change_settings(form)
        toasts.show("Saved.", kind: :success)
      }
    >
      <Field label="Family name" value={edit @draft.name} required/>
      <TimeZoneField zone={edit @draft.time_zone} time_zones={time_zones}/>
      <div class="row">
        <button>"Save settings"</button>
        if roster.may_delete {
          <button type="button" class="ghost danger end" on.click={await delete()}>
            "Delete this family"
          </button>
        }
      </div>
    </form>
  </section>
}

view TimeZoneField(edit zone: Draft<Text>, time_zones: List<Text>) {
  live typed = @zone.text().replace(" ", "_")
  live matches = time_zones.filter(name => text_search.contains(name, @typed))

  <label>
    "Time zone"
    <combobox.Combobox
      aria-label="Time zone"
      placeholder="A large city near you"
      form-part={edit @zone}
      text={@zone.text()}
      options={@matches[..min(@matches.size, 20)]}
      on.input={@zone.set(value)}
      on.pick={@zone.set(value)}
    >
      view row(name) { {name} }
    </combobox.Combobox>
    <small>"Each week begins on Monday, at midnight there."</small>
  </label>
}
