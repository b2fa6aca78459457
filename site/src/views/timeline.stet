// The dates: how far they move, and how the ones in figures are read.
import icons { Icon }
import ../desk
import ../rules/date_style
import ../rules/tallies
import ../rules/written_dates { Order }

pub view Timeline() {
  live rungs = tallies.timeline(desk.reviewed, desk.current.shift)
  live has_partial =
    desk.reviewed.items.any(item => item.subject is :date(date) and date.precision != :full)

  <section class="panel" aria-label="Dates">
    <header>
      <h2>"Dates"</h2>
      <button
        class="small ghost"
        disabled={desk.current.earlier is not none}
        on.click={desk.shift_again()}
      >
        <Icon name={icons.dices}/>"Pick another shift"
      </button>
    </header>
    <p class="muted shift">
      "Every date moves back " <strong>"{desk.current.shift.days().with_commas()} days"</strong>
      ", so the gaps and the weekdays stay true."
      if desk.current.earlier is not none {
        " It's the shift that the case's earlier documents had."
      }
      if @has_partial { " One with no day or no year moves by about as much." }
    </p>
    if not desk.reviewed.needs_order() { <OrderChoice/> }
    <ol>
      for rung in @rungs {
        <li>
          if rung.gap is some(days) { <small class="gap">{days.with_noun("day", "days")}</small> }
          <span class="before">{date_style.plain(rung.real)}</span>
          <span class="after stand-in date">{date_style.plain(rung.shifted)}</span>
        </li>
      }
    </ol>
  </section>
}

// While the order holds up the copy, it's asked near the top, with the other questions.
pub view OrderQuestion() {
  if desk.reviewed.needs_order() {
    <section class="panel unanswered" aria-label="Which day is meant">
      <header><h2>"Which day is meant?"</h2></header>
      <OrderChoice/>
    </section>
  }
}

view OrderChoice() {
  example = desk.reviewed.unclear_date else return

  <div class="order" role="group" aria-label="Order of dates">
    <span>"How is {example} read?"</span>
    <div class="segmented">
      for order in Order.all {
        <button
          class="small"
          aria-pressed={desk.reviewed.order == order}
          on.click={desk.set_order(order)}
        >
          if order == :day_first { "Day first" } else { "Month first" }
        </button>
      }
    </div>
  </div>
}
