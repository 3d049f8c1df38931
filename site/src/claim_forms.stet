// The forms that hand in a claim and correct one. Agents often share desks, so neither leaves
// what's typed on the device.
import editing { Draft }
import locale
import time { Date, TimeOfDay }
import widgets/toasts
import ../../src/center
import ../../src/claims { Details, OwnClaim }
import ../../src/systems { ListedSystem }

pub view NewClaimForm(date: Date, today: Date, time_zone: Str, listed: List<ListedSystem>) {
  var draft = Draft<Details>.blank()

  // Today's screen moves on at midnight, but times that are already in the form may be last
  // night's. So `begun_on` stays behind while there are any, unless the agent says that they're for
  // today.
  var begun_on = today
  live has_times = not (@draft.start.text().is_empty() and @draft.end.text().is_empty())
  live is_day_in_doubt = @has_times and date == today and @begun_on != today

  task follow_the_clock {
    restart on date, today

    if not @has_times { @begun_on = today }
  }

  <form
    class="card new-claim"
    data-never-store=""
    edits={edit @draft}
    key={1}
    on.submit={
      await Server.claims.hand_in(date, form)
      form.reset()
      toasts.show("Your claim is in.", kind: :success)
    }
  >
    <h2>"Lost time to a fault?"</h2>
    // Someone who works from another zone and went by their own clock would overlap nobody.
    if locale.zone_name() != time_zone {
      <p class="muted">
        "Give the times on the center's clock, which is set to {time_zone.replace("_", " ")}."
      </p>
    }
    // The page puts typing back when a form is drawn again, by when `begun_on` has started over.
    // With this key it only does so for the same day, and otherwise quotes it in a notice.
    <ClaimFields
      key={@begun_on}
      details={edit @draft}
      is_today={date == today}
      choices={listed.filter(system => not system.is_retired)}
    />
    if @is_day_in_doubt {
      <div class="alert warning row" role="alert">
        <span>"Midnight has passed since you began this. Which day is it for?"</span>
        <a class="button" href="/claims?date={@begun_on}">
          "It's for {locale.date(@begun_on, :month_and_day)}"
        </a>
        <button type="button" on.click={@begun_on = today}>"It's for today"</button>
      </div>
    }
    <footer>
      <small class="muted">"Other agents never see your claims."</small>
      <button class="primary" disabled={@is_day_in_doubt}>"Hand in claim"</button>
    </footer>
  </form>
}

pub view ClaimEditor(own: OwnClaim, is_today: Bool, listed: List<ListedSystem>, on.close) {
  var draft = Draft.of(own.details)
  live choices =
    listed.filter(system => not system.is_retired or system.id == own.details.system_id)

  <form
    class="claim-editor"
    data-never-store=""
    edits={edit @draft}
    key={own.number}
    on.submit={
      await Server.claims.correct(own.date, own.number, form)
      on.close()
    }
  >
    <ClaimFields details={edit @draft} is_today={is_today} choices={@choices}/>
    <footer>
      <button type="button" on.click={on.close()}>"Cancel"</button>
      <button class="primary">"Save"</button>
    </footer>
  </form>
}

view ClaimFields(edit details: Draft<Details>, is_today: Bool, choices: List<ListedSystem>) {
  <div class="fields">
    <div>
      <label>
        "System"
        <select value={edit @details.system_id} required>
          <option value="">"Choose…"</option>
          for system in choices { <option value={system.id}>{system.name}</option> }
        </select>
      </label>
    </div>
    <TimeField label="From" offers_now={is_today} value={edit @details.start}/>
    <TimeField label="Until" offers_now={is_today} value={edit @details.end}/>
  </div>
  <div>
    <label>
      "What happened (optional)"
      <input value={edit @details.note} placeholder="An error message or a ticket number helps"/>
    </label>
  </div>
}

// Now asks the server, since a desk's clock may be wrong, or in another time zone.
view TimeField(label: Str, offers_now: Bool, edit value: Draft<TimeOfDay>) {
  <div class="time">
    <label>{label} <input type="time" value={edit @value} required/></label>
    if offers_now {
      <button
        type="button"
        class="link small"
        aria-label="{label} now"
        on.click={
          now = await Server.center.time_now()
          @value.set(now)
        }
      >
        "Now"
      </button>
    }
  </div>
}
