// Showing and entering times, in this device's time zone.
import calls { CallError }
import locale
import time

var page_opened_at = Clock.now()

// Such as "Mar 1, 9:00 AM". It has the year too if it could be from another season.
pub fn short(at: Moment) -> Text {
  is_recent = @page_opened_at - at < 24h * 120
  day = locale.moment_date(at, if is_recent { :month_and_day } else { :medium })
  "{day}, {locale.moment_time(at)}"
}

// Such as "Mar 1, 9:00 AM to 5:00 PM", or "since Mar 1, 9:00 AM".
pub fn period(from: Moment, to: Moment?) -> Text {
  end = to else return "since {short(from)}"
  is_same_day = locale.moment_date(from) == locale.moment_date(end)
  "{short(from)} to {if is_same_day { locale.moment_time(end) } else { short(end) }}"
}

// The server doesn't know this device's zone, so its refusals have timestamps for the page to
// reword.
pub fn localized(refusal: CallError) -> CallError {
  words = refusal.message.split(' ').list().map(word => localized_word(word))
  CallError { ..refusal, message: words.join(" ") }
}

// A timestamp ends in Z, and may have punctuation after it.
fn localized_word(word: Str) -> Text {
  (start, some(punctuation)) = word.cut('Z') else return word
  at = time.parse("{start}Z") else return word
  "{short(at)}{punctuation}"
}

// Gives a form's `at`, which is none for just now.
pub view WhenField() {
  var is_earlier = false
  var opened_at = Clock.now()

  <div class="segmented" role="group" aria-label="When">
    <button type="button" aria-pressed={not @is_earlier} on.click={@is_earlier = false}>
      "Just now"
    </button>
    <button type="button" aria-pressed={@is_earlier} on.click={@is_earlier = true}>
      "Earlier"
    </button>
  </div>
  if @is_earlier {
    <TimeField label="When it happened" name="at" initial={@opened_at.round_down(1m)}/>
  }
}

// A night shift sees the same hour twice when the clocks go back, so then this asks which it was.
pub view TimeField(label: Str, name: HtmlName, initial: Moment? = none) {
  var chosen = initial

  <div>
    <label>
      {label}
      <input
        type="datetime-local"
        name={name}
        value={edit @chosen}
        form-value={@chosen.map(at => time.format(at))}
        required
      />
    </label>
    if @chosen is some(at) and twin_of(at) is some(twin) {
      <label>
        <input type="checkbox" checked={twin < at} on.change={@chosen = twin}/>
        "After the clocks went back"
      </label>
    }
  </div>
}

// The other moment at which the clocks showed the same time, if there was one.
fn twin_of(at: Moment) -> Moment? {
  offset = try locale.utc_offset(at)
  for nearby in [at - 3h, at + 3h] {
    other_offset = try locale.utc_offset(nearby)
    twin = at + offset - other_offset
    if twin != at and locale.utc_offset(twin) == other_offset { return twin }
  }

  none
}
