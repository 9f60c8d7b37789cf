// The fields that are used both to set up a run and to adjust one.
import ../input/example
import ../input/policy_numbers { PolicyNumbers }
import ../input/traffic
import ../rules/minutes { clock_text }
import ../rules/policy { Length }
import ../rules/round { Safeguards }
import ../session/commands { Commands }
import ./figures { rate_text }
import ./paste_field { PasteField }

pub view TrafficField(edit text: Text) {
  live parsed = traffic.read(@text)

  <PasteField
    title="Expected traffic"
    hint="A line for each time of day on your own clock, with its requests a second. The day repeats."
    example={example.traffic_text}
    problems={@parsed.problems}
    text={edit @text}
  >
    if @parsed.points.max_by(point => point.rate) is some(peak) {
      <p class="summary">"Traffic peaks at {rate_text(peak.rate)} at {clock_text(peak.minute)}."</p>
    } else {
      <p class="muted">"Paste lines such as “18:30, 1.2M”."</p>
    }
    if @parsed.gap_warning() is some(warning) { <p class="warning">{warning}</p> }
  </PasteField>
}

pub view PolicyFields(edit numbers: PolicyNumbers) {
  <div class="settings">
    <div class="numbers left">
      <NumberField label="Reserve" unit="%" value={edit @numbers.reserve_percent}/>
      <NumberField label="Largest batch" unit="servers" value={edit @numbers.batch_limit}/>
      <NumberField label="From one rack" unit="at most" value={edit @numbers.rack_limit}/>
    </div>
    <div class="numbers right">
      <NumberField label="Draining" unit="min" value={edit @numbers.drain_minutes}/>
      <NumberField label="Restarting" unit="min" value={edit @numbers.restart_minutes}/>
      <NumberField label="Checking" unit="min" value={edit @numbers.check_minutes}/>
      <NumberField label="Warming up" unit="min" value={edit @numbers.warm_minutes}/>
    </div>
  </div>
}

pub view SlowRackFields(edit text: Text, edit minutes: Length, problem: Text?) {
  <div class="settings slow">
    if problem is some(message) {
      <p class="danger hint left" role="alert">{message}</p>
    } else {
      <p class="muted hint left">
        "Name any racks that take longer to warm up, with commas between them."
      </p>
    }
    <div class="numbers right">
      <label>
        "Slow racks"
        <input spellcheck="false" aria-invalid={problem is not none} value={edit @text}/>
      </label>
      <NumberField label="They warm in" unit="min" value={edit @minutes}/>
    </div>
  </div>
}

pub view SafeguardFields(edit safeguards: Safeguards, has_started: Bool = false) {
  <div class="settings">
    <div class="numbers left">
      <NumberField
        label="Trial size"
        unit="servers"
        value={edit @safeguards.trial_size}
        disabled={has_started}
      />
      <NumberField label="Watch for" unit="min" value={edit @safeguards.watch_minutes}/>
      <NumberField label="Halt after" unit="failures" value={edit @safeguards.failure_limit}/>
    </div>
    <p class="muted hint right">
      "A few servers go first, and are watched once they're warm. When you approve them, batches grow. "
      "A 0 means no trial, no watch or no limit."
    </p>
  </div>
}

view NumberField(label: Str, unit: Str, ...input) {
  <label>
    {label}
    <span class="input">
      <input aria-label={label} required inputmode="numeric" .../><span class="muted">{unit}</span>
    </span>
  </label>
}

pub view CommandFields(edit commands: Commands) {
  <details>
    <summary>"Your commands (optional)"</summary>
    <p class="muted hint">
      "Each step writes out its command for you to copy. \{name} repeats it for every server, and \{names} lists the whole batch."
    </p>
    <div class="commands">
      <label>
        "Drain command"
        <input spellcheck="false" placeholder="lbctl drain \{names}" value={edit @commands.drain}/>
      </label>
      <label>
        "Restart command"
        <input
          spellcheck="false"
          placeholder="ssh \{name} sudo reboot"
          value={edit @commands.restart}
        />
      </label>
      <label>
        "Check command"
        <input
          spellcheck="false"
          placeholder="curl -f \{name}:8080/health"
          value={edit @commands.check}
        />
      </label>
    </div>
  </details>
}
