// The officer's question: who had this badge at that time?
import icons { Icon }
import locale
import router
import time
import ../../share/badges { BadgeNumber, Zoom }
import ../../src/lookup { Answer, Whereabouts, Revision }
import ../../src/overview
import ./layout { Field, Shell }
import ./stock_chart { Legend, StockChart }
import ./times { TimeField }

// The question is in the address, so that an answer can be passed on as a link.
view LookupScreen(
  badge: Int? = none,
  at: Moment? = none,
  edit zoom: Zoom = :day,
) at "/lookup" in Shell {
  live found = await Server.lookup.who_held(badge, at)
  live chart = await Server.overview.chart(at, @zoom)

  fn ask(number: Int?, asked_at: Moment) {
    when = time.format(asked_at)
    if number is some(asked) {
      router.step("/lookup?badge={asked}&at={when}&zoom={@zoom.name}")
    } else {
      router.step("/lookup?at={when}&zoom={@zoom.name}")
    }
  }

  fn move_by(steps: Int) {
    ask(badge, min(@chart.at + 24h * (@zoom.days * steps), @chart.now))
  }

  <title>"Look up"</title>
  <hgroup>
    <h1>"Who had it?"</h1>
    <p>
      "The answer takes in every correction that has been made since."
      if locale.zone_name() is some(zone) { " Times are in {zone}." }
    </p>
  </hgroup>
  <QuestionForm key={(badge, at)} badge={badge} at={at} on.ask={ask(value.number, value.at)}/>
  if @found is some(answer) { <AnswerPanel answer={answer}/> }
  <section>
    <header>
      <h2>"Every badge around that time"</h2>
      <div class="row">
        <button class="icon" aria-label="Earlier" on.click={move_by(-1)}>
          <Icon name={icons.chevron_left}/>
        </button>
        <div class="segmented">
          for choice in Zoom.all key choice {
            <button aria-pressed={choice == @zoom} on.click={@zoom = choice}>{choice.title}</button>
          }
        </div>
        <button
          class="icon"
          aria-label="Later"
          disabled={@chart.at >= @chart.now}
          on.click={move_by(1)}
        >
          <Icon name={icons.chevron_right}/>
        </button>
      </div>
    </header>
    <Legend/>
    <StockChart chart={@chart} picked={badge}/>
  </section>
}

data Question { number: BadgeNumber?, at: Moment }

view QuestionForm(badge: Int?, at: Moment?, on.ask: Question) {
  var opened_at = Clock.now().round_down(1m)

  // allow(unchecked-edit): this form only asks a question, and saves nothing.
  <form class="card inline-form" on.submit={on.ask(form)}>
    <Field
      label="Badge number"
      name="number"
      inputmode="numeric"
      value={badge.map(it => "{it}") else ""}
      placeholder="All badges"
    />
    <TimeField key={at} label="Date and time" name="at" initial={at else @opened_at}/>
    <button class="primary"><Icon name={icons.search}/>"Find the holder"</button>
  </form>
}

view AnswerPanel(answer: Answer) {
  <div class="answer stack {class_for(answer.finding)}" role="status">
    <hgroup>
      <p>"Badge {answer.number} · {locale.date_time(answer.at, :full)}"</p>
      match answer.finding {
        :held(worker, from, to) => {
          <h2>{worker.label()}</h2>
          <p>"{if to is none { "Has had" } else { "Had" }} it {times.period(from, to)}."</p>
        }
        :uncleared(worker, since) => {
          <h2>"Nobody, but it hadn't been cleared"</h2>
          <p>"{worker.label()} returned it {times.short(since)}."</p>
        }
        :lost(since) => {
          <h2>"Unknown: it was lost"</h2>
          <p>"It has been missing since {times.short(since)}."</p>
        }
        :nobody => <h2>"Nobody"</h2>
        :in_the_future => <h2>"That time hasn't come yet"</h2>
        :no_such_badge => <h2>"There's no badge with that number"</h2>
      }
      for i, worker in answer.gave_it_up key i {
        <p>"{worker.label()} had it until some time in that same minute."</p>
      }
    </hgroup>
    if not answer.revisions.is_empty() {
      <h3>"What the record said before"</h3>
      <ul class="list">
        for i, revision in answer.revisions.reversed() key i { <RevisionRow revision={revision}/> }
      </ul>
    }
    if answer.finding is not :no_such_badge {
      <p><a href="/badges/{answer.number}">"See its timeline"</a></p>
    }
  </div>
}

view RevisionRow(revision: Revision) {
  was = revision.was.map(worker => worker.label()) else "nobody"

  <li>
    <div>
      "Until {times.short(revision.entered_at)}, it named {was}."
      <small>
        "Changed by {revision.by} · {revision.kind.title}"
        if not revision.note.is_empty() { ": “{revision.note}”" }
      </small>
    </div>
  </li>
}

table class_for(finding: Whereabouts) -> Literal {
  :held(_, _, _)   => "is-out"
  :uncleared(_, _) => "is-to_clear"
  :lost(_)         => "is-lost"
  else             => "is-blank"
}
