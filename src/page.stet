// The calendar as a web page, which reloads itself as the worker replans.
import markup
import ./calendar { Calendar, Day }

const style: Html = embed "style.html"

fn row(day: Day) -> Html {
  var cells = List<Html>()
  for mark in day.cells {
    cells.push("<td class='{mark.name}' title='{mark.meaning}'>{mark.symbol}</td>")
  }

  "<tr><th class='side'>{day.label()}</th>{cells}<td class='side'>{day.score()}</td></tr>\n"
}

pub fn render(shown: Calendar) -> Html {
  var summary = List<Html>(), hours = List<Html>(), keys = List<Html>()
  for line in shown.summary { summary.push("<li>{line}</li>") }
  for hour in 0..24 by 3 { hours.push("<th colspan='6'>{hour.zero_pad(2)}:00</th>") }
  for mark in shown.legend() {
    keys.push("<span class='key {mark.name}'>{mark.symbol}</span> {mark.meaning}")
  }

  """
    <!doctype html>
    <html lang="en">
    <meta charset="utf-8">
    <meta http-equiv="refresh" content="60">
    <title>Wakefulness plan</title>
    {style}
    <h1>Wakefulness plan</h1>
    <ul>{summary}</ul>
    <p>{keys}</p>
    <table>
    <tr><th class="side"></th>{hours}<th class="side">Avoided</th></tr>
    {shown.days.map(day => row(day))}</table>
    </html>
    """
}
