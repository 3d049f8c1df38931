// One system's claims for a day: how many agents agree on each minute, and then each agent's own.
import ../../src/sheet { Headcount, SystemSheet }
import ./agent_names { Namesakes, full_name }
import ./paged { Paged }
import ./timeline { AsText, HeadcountLane, Lane, SetAsideLane, Timeline }

// A fault that hit the whole floor would otherwise push the remainders far down the screen.
const lanes_at_first = 12
const lanes_a_page = 50

pub view SystemCard(system: SystemSheet, required: Int, namesakes: Namesakes) {
  <div class="card stack system">
    <div class="row">
      <h2>{system.name}</h2>
      if system.faults.is_empty() { <span class="badge">"No supported minutes"</span> }
      for fault in system.faults key fault.start {
        <span class="badge success">"Down {fault.text()}"</span>
      }
    </div>
    <FoldedLanes lanes={system.lanes}>
      view part(lanes) {
        <SystemTimeline system={system} lanes={lanes} required={required} namesakes={namesakes}/>
      }
    </FoldedLanes>
    <AsText name={system.name}>
      <Paged items={system.lanes} size={lanes_a_page} noun="agents">
        view part(lanes) {
          <SystemText headcounts={system.headcounts} lanes={lanes} namesakes={namesakes}/>
        }
      </Paged>
    </AsText>
  </div>
}

// Has `part` draw the first few lanes, and a page at a time once they've all been asked for.
view FoldedLanes(lanes: List<sheet.Lane>, part: view(List<sheet.Lane>)) {
  var is_showing_all = false
  live hidden = if @is_showing_all { 0 } else { max(0, lanes.size - lanes_at_first) }

  <Paged items={lanes[..lanes.size - @hidden]} size={lanes_a_page} noun="agents" part={part}/>
  if @hidden > 0 {
    <button class="ghost small" on.click={@is_showing_all = true}>
      "Show {@hidden.with_noun("more agent", "more agents")}"
    </button>
  }
}

// `lanes` are the ones to draw. The frame fits all of the system's, so it's the same on every page.
view SystemTimeline(
  system: SystemSheet,
  lanes: List<sheet.Lane>,
  required: Int,
  namesakes: Namesakes,
) {
  live frame = timeline.frame_around(
    system.headcounts.map(count => count.span) + system.lanes.flat_map(lane => lane.set_aside)
  )

  <Timeline frame={@frame} bands={system.faults}>
    <HeadcountLane frame={@frame} headcounts={system.headcounts} required={required}/>
    for lane in lanes {
      agent = full_name(namesakes, lane.agent_id, lane.agent)
      <Lane
        frame={@frame}
        label={agent}
        has_address={namesakes.has(lane.agent_id)}
        pieces={lane.pieces}
      />
      if not lane.set_aside.is_empty() {
        <SetAsideLane frame={@frame} label={agent} spans={lane.set_aside}/>
      }
    }
  </Timeline>
}

view SystemText(headcounts: List<Headcount>, lanes: List<sheet.Lane>, namesakes: Namesakes) {
  <ul>
    for count in headcounts key count.span.start { <li>{timeline.headcount_text(count)}</li> }
    for lane in lanes {
      agent = full_name(namesakes, lane.agent_id, lane.agent)
      for piece in lane.pieces key piece.span.start {
        <li>{timeline.piece_text(agent, piece)}</li>
      }
      for i, span in lane.set_aside key i { <li>{timeline.set_aside_text(agent, span)}</li> }
    }
  </ul>
}
