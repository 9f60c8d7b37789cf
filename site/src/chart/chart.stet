// Draws capacity against traffic, with the batches underneath. The lines stretch with the window,
// and the labels are laid over them so that they keep their size.
import ../parts/figures { rate_text }
import ../rules/minutes { Minute, clock_text, when_text }
import ./timeline { Reading, Timeline }

const long_stride = 30

pub view Chart(timeline: Timeline, now_label: Str = "Now") {
  var cursor: Minute? = none

  fn move_cursor(press: KeyEvent) {
    direction = match press.key {
      "ArrowLeft" => -1
      "ArrowRight" => 1
      else => return
    }

    press.prevent_default()
    readings = direction * if press.shift { long_stride } else { 1 }
    @cursor = timeline.reading_from(@cursor else timeline.now, readings).minute
  }

  <figure>
    <figcaption>
      <span class="key capacity">"Capacity so far"</span>
      <span class="key projected">"Projected capacity"</span>
      <span class="key needed">"Traffic + reserve"</span>
      <span class="key traffic">"Traffic"</span>
    </figcaption>
    <div
      class="plot"
      role="group"
      aria-label="Chart. The left and right keys read its figures, and go faster with Shift."
      tabindex="0"
      on.pointermove={@cursor = timeline.reading_near(event.x / event.width).minute}
      on.pointerleave={@cursor = none}
      on.keydown={move_cursor(event)}
      on.focus={@cursor = @cursor else timeline.now}
      on.blur={@cursor = none}
    >
      for level in timeline.levels {
        <div class="level" style.top="{timeline.y(level)}%"><span>{rate_text(level)}</span></div>
      }
      <Lines timeline={timeline}/>
      for pause in timeline.pauses key pause.start {
        <div
          class="pause"
          style.left="{timeline.x(pause.start)}%"
          style.right="{100.0 - timeline.x(pause.end)}%"
        >
          <span>"Pause"</span>
        </div>
      }
      <div class="now" style.left="{timeline.x(timeline.now)}%"><span>{now_label}</span></div>
      if @cursor is some(minute) {
        <Readout timeline={timeline} reading={timeline.reading_from(minute, 0)}/>
      }
    </div>
    <Batches timeline={timeline}/>
    <div class="hours" aria-hidden="true">
      for hour in timeline.hours() {
        <span style.left="{timeline.x(hour)}%">{clock_text(hour)}</span>
      }
    </div>
  </figure>
}

view Lines(timeline: Timeline) {
  live traffic = timeline.line(it => it.traffic)
  live needed = timeline.line(it => it.needed)
  live past = timeline.line(it => if it.minute <= timeline.now { it.capacity } else { none })
  live future = timeline.line(it => if it.minute >= timeline.now { it.capacity } else { none })

  <svg
    viewBox="0 0 100 100"
    preserveAspectRatio="none"
    role="img"
    aria-label="Capacity against traffic and the reserve, from {clock_text(timeline.from)} to {when_text(timeline.to, timeline.now)}"
  >
    <polygon class="needed" points="0,100 {@needed} 100,100"/>
    <polygon class="traffic" points="0,100 {@traffic} 100,100"/>
    <polyline class="traffic" points={@traffic}/>
    <polyline class="needed" points={@needed}/>
    <polyline class="projected" points={@future}/>
    <polyline class="capacity" points={@past}/>
  </svg>
}

view Batches(timeline: Timeline) {
  live largest = timeline.blocks.map(block => block.size).max() else 1

  <div class="batches" aria-hidden="true">
    <span>"Batches"</span>
    for i, block in timeline.blocks key i {
      if block.end < timeline.from { continue }
      <div
        class="block {block.kind.name}"
        style.left="{timeline.x(block.start)}%"
        style.right="{100.0 - timeline.x(block.end)}%"
        style.height="{100 * block.size / @largest}%"
      ></div>
    }
  </div>
}

view Readout(timeline: Timeline, reading: Reading) {
  <div
    class="cursor"
    class.flipped={timeline.x(reading.minute) > 50.0}
    style.left="{timeline.x(reading.minute)}%"
  >
    <div class="readout">
      <strong>{when_text(reading.minute, timeline.now)}</strong>
      if reading.capacity is some(capacity) {
        <span class="key capacity">"Capacity {rate_text(capacity)}"</span>
      }
      <span class="key needed">"Needed {rate_text(reading.needed)}"</span>
      <span class="key traffic">"Traffic {rate_text(reading.traffic)}"</span>
    </div>
  </div>
}
