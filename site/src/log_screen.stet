// Who did what, newest first.
import avatar { Avatar }
import time
import /share/days
import /src/logbook
import ./shell { Shell }

view LogScreen(before: Text? = none) at "/log" in Shell {
  live page = await Server.logbook.newest(before)

  <title>"Log"</title>
  <main class="flow">
    <hgroup>
      <h1>"Log"</h1>
      <p>"Every change to the network, bookings, failures and allowances, in Icelandic time."</p>
    </hgroup>
    if @page.lines.is_empty() { <p class="empty">"Nothing has happened yet."</p> }
    <ul class="list">
      for line in @page.lines {
        <li>
          <Avatar name={line.person}/>
          <div>
            <span class="deed"><strong>{line.person}</strong>" {line.deed}"</span>
            <small>{when(line.at)}</small>
          </div>
          if line.booking_id is some(id) { <a href="/bookings/{id}">"See booking"</a> }
        </li>
      }
    </ul>
    <nav class="row">
      if before is not none { <a href="/log">"Newest"</a> }
      if @page.next is some(next) { <a href="/log?before={next}" class="end">"Older"</a> }
    </nav>
  </main>
}

fn when(at: Moment) -> Text {
  clock = time.time_of_day(at)
  "{days.long_text(days.day_at(at))}, {clock.hour.zero_pad(2)}:{clock.minute.zero_pad(2)}"
}
