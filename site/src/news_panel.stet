// The household's latest changes.
import icons { Icon }
import widgets/relative_time { RelativeTime }
import ../../src/news

const usual_count = 4

pub view NewsPanel() {
  var shows_all = false
  live latest = Server.news.latest()
  live items = @latest else []

  if @items.is_empty() { return }
  <section class="panel news">
    <h2><Icon name={icons.history}/>"What changed"</h2>
    <ul>
      for i, item in @items if @shows_all or i < usual_count {
        <li>
          <p class="headline">{item.headline}</p>
          <p class="row muted">
            for consequence in item.consequences { <span class="badge">{consequence}</span> }
            <RelativeTime at={item.at} is_past={true}/>
          </p>
        </li>
      }
    </ul>
    if @items.size > usual_count {
      <button class="ghost small" on.click={@shows_all = not @shows_all}>
        if @shows_all { "Show fewer" } else { "Show earlier changes" }
      </button>
    }
  </section>
}
