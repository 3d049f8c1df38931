// One system's claims for a day: how many agents agree on each minute, and then each agent's own.
import ../../src/sheet { SystemSheet }
import ./agent_names { Namesakes, full_name }
import ./paged { Paged }
import ./timeline { AsText, HeadcountLane, Lane, SetAsideLane, Timeline }

// A fault that hit the whole floor would otherwise push the remainders far down the screen.
const lanes_at_first = 12
const lanes_a_page = 50

pub view SystemCard(system: SystemSheet, required: Int, namesakes: Namesakes) {
  var is_showing_all = false
  live frame = timeline.frame_around(
    system.headcounts.map(count => count.span) + system.lanes.flat_map(lane => lane.set_aside)
  )
  live hidden = if @is_showing_all { 0 } else { max(0, system.lanes.size - lanes_at_first) }

  <div class="card stack system">
    <div class="row">
      <h2>{system.name}</h2>
      if system.faults.is_empty() { <span class="badge">"No supported minutes"</span> }
      for fault in system.faults key fault.start {
        <span class="badge success">"Down {fault.text()}"</span>
      }
    </div>
    <Paged items={system.lanes[..system.lanes.size - @hidden]} size={lanes_a_page} noun="agents">
      view part(lanes) {
        <Timeline frame={@frame} bands={system.faults}>
          <HeadcountLane frame={@frame} headcounts={system.headcounts} required={required}/>
          for lane in lanes {
            <Lane
              frame={@frame}
              label={full_name(namesakes, lane.agent_id, lane.agent)}
              has_address={namesakes.has(lane.agent_id)}
              pieces={lane.pieces}
            />
            if not lane.set_aside.is_empty() {
              <SetAsideLane
                frame={@frame}
                label={full_name(namesakes, lane.agent_id, lane.agent)}
                spans={lane.set_aside}
              />
            }
          }
        </Timeline>
      }
    </Paged>
    if @hidden > 0 {
      <button class="ghost small" on.click={@is_showing_all = true}>
        "Show {@hidden.with_noun("more agent", "more agents")}"
      </button>
    }
    <AsText name={system.name}>
      <Paged items={system.lanes} size={lanes_a_page} noun="agents">
        view part(lanes) {
          <ul>
            for count in system.headcounts key count.span.start {
              <li>{timeline.headcount_text(count)}</li>
            }
            for lane in lanes {
              agent = full_name(namesakes, lane.agent_id, lane.agent)
              for piece in lane.pieces key piece.span.start {
                <li>{timeline.piece_text(agent, piece)}</li>
              }
              for i, span in lane.set_aside key i {
                <li>{timeline.set_aside_text(agent, span)}</li>
              }
            }
          </ul>
        }
      </Paged>
    </AsText>
  </div>
}
