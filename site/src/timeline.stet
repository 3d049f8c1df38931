// Spans of a day, drawn as bars along one axis. `frame` is the part of the day that's shown.
import ../../share/minutes { Span, clock_text, length_text, minutes_per_day }
import ../../src/sheet { Headcount }
import ../../src/tally { Piece }

// The whole hours that hold all of these spans.
pub fn frame_around(spans: [Span]) -> Span {
  first = spans.map(span => span.start).min() else 0
  last = spans.map(span => span.end).max() else minutes_per_day
  Span { start: first / 60 * 60, end: last.ceil_div(60) * 60 }
}

fn percent(part: Int, whole: Int) -> F64 { (F64(part * 10_000) / F64(whole)).round() / 100.0 }

// The minutes that get a label. There are at most nine, so that they don't collide.
fn ticks(frame: Span) -> List<Int> {
  step = [15, 30, 60, 120].first_where(it => frame.length() <= it * 8) else 180
  var found = List<Int>()
  for minute in frame.start..=frame.end {
    if minute % step == 0 { found.push(minute) }
  }

  found
}

// `bands` are shaded behind all of the lanes.
pub view Timeline(frame: Span, bands: List<Span> = [], children: view()) {
  <div class="timeline">
    <div class="backdrop" aria-hidden="true">
      for band in bands key band.start { <Block frame={frame} span={band} class="band"/> }
      for minute in ticks(frame) {
        <div class="tick" style.left="{percent(minute - frame.start, frame.length())}%">
          <span>{clock_text(minute)}</span>
        </div>
      }
    </div>
    children()
  </div>
}

view Block(frame: Span, span: Span, ...div) {
  <div
    style.left="{percent(span.start - frame.start, frame.length())}%"
    style.width="{percent(span.length(), frame.length())}%"
    ...
  ></div>
}

pub fn piece_text(label: Str, piece: Piece) -> Text {
  "{label}, {piece.span.text()}, {length_text(piece.span.length())}: {piece.outcome.label}"
}

pub fn set_aside_text(label: Str, span: Span) -> Text {
  "{label}, {span.text()}, {length_text(span.length())}: Set aside"
}

pub fn headcount_text(count: Headcount) -> Text {
  "{count.span.text()}: {count.agents.with_noun("agent", "agents")}"
}

// A long label is cut short, unless it has an address, which is what tells it from another.
pub view Lane(frame: Span, label: Str, pieces: List<Piece>, has_address: Bool = false) {
  <div class="lane" class.has-address={has_address}>
    <span class="name">{label}</span>
    <div class="track">
      for i, piece in pieces key i {
        tip = piece_text(label, piece)
        <Block
          frame={frame}
          span={piece.span}
          class="bar is-{piece.outcome.name}"
          role="img"
          aria-label={tip}
          data-tip={tip}
        />
      }
    </div>
  </div>
}

// Goes under an agent's lane, since a claim that's set aside may overlap one that stands.
pub view SetAsideLane(frame: Span, label: Str, spans: List<Span>) {
  <div class="lane set-aside">
    <span class="caption">"↳ Set aside"</span>
    <div class="track">
      for i, span in spans key i {
        tip = set_aside_text(label, span)
        <Block frame={frame} span={span} class="bar" role="img" aria-label={tip} data-tip={tip}/>
      }
    </div>
  </div>
}

// How many agents claim each minute, against a line at the number that's required.
pub view HeadcountLane(frame: Span, headcounts: List<Headcount>, required: Int) {
  live top = max(required, headcounts.map(it => it.agents).max() else 0)

  <div class="lane headcounts">
    <span class="name">"Agents at once" <small>"{required} needed"</small></span>
    <div class="track">
      for count in headcounts key count.span.start {
        tip = headcount_text(count)
        <Block
          frame={frame}
          span={count.span}
          class="column"
          class.enough={count.agents >= required}
          style.height="{percent(count.agents, @top)}%"
          role="img"
          aria-label={tip}
          data-tip={tip}
        />
      }
      <div class="threshold" style.bottom="{percent(required, @top)}%"></div>
    </div>
  </div>
}

// What a timeline's tooltips say, for someone with no mouse. The bars don't take the focus, since a
// large outage would put hundreds of them before the next button.
pub view AsText(name: Str, children: view()) {
  var is_open = false

  <div class="as-text">
    <button
      class="link small"
      aria-label="Show as text: {name}"
      aria-expanded={@is_open}
      on.click={@is_open = not @is_open}
    >
      "Show as text"
    </button>
    if @is_open { children() }
  </div>
}
