// What has happened to the things that a parent has a part in.
import locale
import ../../src/updates
import ./layout { Shell }

view UpdatesScreen() at "/updates" in Shell {
  live latest = await Server.updates.list()

  // Opening this screen marks them as read, but they stand out until it's left.
  var new_ids = Set<Text>()

  task mark_read {
    restart on @latest

    unread = @latest.filter(update => update.is_new)
    for update in unread { @new_ids.add(update.id) }
    if unread.first() is some(newest) { await Server.updates.mark_read(newest.id) }
  }

  <title>"Updates"</title>
  <main class="flow narrow">
    <h1>"Updates"</h1>
    if @latest.is_empty() {
      <p class="empty">"You'll hear here when someone asks, answers or hands something over."</p>
    }
    <ul class="list updates">
      for update in @latest {
        <li>
          <div>
            <a class="covering" href="/items/{update.item_id}">{update.text}</a>
            <small>{locale.date_time(update.at)}</small>
          </div>
          if @new_ids.has(update.id) { <span class="badge primary">"New"</span> }
        </li>
      }
    </ul>
  </main>
}
