// Where an admin sets the required number and the time zone, and lists the systems.
import editing { Draft }
import text_search
import widgets/combobox
import widgets/toasts
import ../../src/center { Settings }
import ../../src/systems { ListedSystem }
import ./layout { Shell }

view SettingsScreen() at "/settings" in Shell {
  live settings = await Server.center.settings()
  live time_zones = await Server.center.time_zones()
  live listed = await Server.systems.list()

  <title>"Settings"</title>
  <h1>"Settings"</h1>
  <div class="columns">
    <SystemList listed={@listed}/>
    <SettingsForm settings={@settings} time_zones={@time_zones}/>
  </div>
}

fn zone_option(name: Str) -> combobox.Option {
  combobox.Option { value: name, label: name.replace("_", " ") }
}

view SettingsForm(settings: Settings, time_zones: List<Text>) {
  var draft = Draft.of(settings)
  var search = ""
  live matches = time_zones
    .map(name => zone_option(name))
    .filter(option => text_search.contains(option.label, @search))

  <form
    class="card"
    edits={edit @draft}
    key={1}
    on.submit={
      await Server.center.change_settings(form)
      toasts.show("The settings are saved.", kind: :success)
    }
  >
    <h2>"Rules"</h2>
    <div>
      <label>
        "Agents needed to support a minute"
        <input type="number" value={edit @draft.required} required/>
      </label>
      <small class="muted">
        "A day that's already closed keeps the number that it was closed with."
      </small>
    </div>
    <div>
      <label>
        "Time zone"
        <combobox.SelectField
          value={edit @draft.time_zone}
          options={@matches}
          saved={settings.time_zone.map(name => zone_option(name))}
          on.search={@search = value}
          required
        />
      </label>
      <small class="muted">"Every claim's day and times are those on this clock."</small>
    </div>
    <footer><button class="primary">"Save settings"</button></footer>
  </form>
}

view SystemList(listed: List<ListedSystem>) {
  <div class="card stack">
    <h2>"Systems"</h2>
    if listed.is_empty() {
      <p class="empty">"Agents can't claim until you list what can break, such as the phones."</p>
    } else {
      <ul class="list">
        for system in listed { <SystemRow system={system}/> }
      </ul>
    }
    <form
      class="row"
      on.submit={
        await Server.systems.add(form)
        form.reset()
      }
    >
      <div><input name="name" aria-label="New system" placeholder="New system" required/></div>
      <button>"Add"</button>
    </form>
  </div>
}

view SystemRow(system: ListedSystem) {
  var is_renaming = false

  <li tabindex="-1">
    if @is_renaming {
      <RenameForm system={system} on.close={@is_renaming = false}/>
    } else {
      <div class.muted={system.is_retired}>{system.name}</div>
      if system.is_retired { <span class="badge">"Retired"</span> }
      <button class="ghost small" aria-label="Rename {system.name}" on.click={@is_renaming = true}>
        "Rename"
      </button>
      verb = if system.is_retired { "Restore" } else { "Retire" }
      <button
        class="ghost small"
        aria-label="{verb} {system.name}"
        on.click={await Server.systems.set_retired(system.id, not system.is_retired)}
      >
        {verb}
      </button>
    }
  </li>
}

view RenameForm(system: ListedSystem, on.close) {
  var draft = Draft.of(system.name)

  <form
    class="row"
    edits={edit @draft}
    key={system.id}
    on.submit={
      await Server.systems.rename(system.id, form)
      on.close()
    }
  >
    <div><input aria-label="Name" value={edit @draft} required autofocus/></div>
    <button>"Save"</button>
    <button type="button" class="ghost" on.click={on.close()}>"Cancel"</button>
  </form>
}
