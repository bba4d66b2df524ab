// Emails each update, since a parent with a new baby won't be watching the board.
import error
import json
import smtp
import server/jobs
import server/mail
import server/rate
import server/saved_state
import ./access
import ./mail_settings { Mailer }
import ./state { database }

// How many emails one parent's doings can send another. It takes this many to borrow all 50 of
// someone's things. Any more updates are only on the page.
const from_one_parent = rate.Rate { name: "update_mail", n: 100, per: 24h }

// A job holds only ids, so that the update's text stays private. `actor_id` is the parent who
// caused it, and is blank for a reminder.
data Letter { parent_id: Text, update_id: Text, actor_id: Text = "" }
Letter is json.Json { is_saved = true }

data Letters {}

Letters is jobs.Queue {
  name = "update_mail"
  Value = Letter
}

pub fn add(edit tx: saved_state.Tx, parent_id: Str, update_id: Str) {
  Letters {}.add(edit tx, parent_id, Letter { parent_id, update_id, actor_id: tx.user_id })
}

// Sends the mail until the server stops. account_mail.stet logs what's wrong with the settings.
pub fn send_all() {
  (mailer, site_url) = (mail_settings.mailer(), mail_settings.site_url()) catch _ { return }
  Letters {}.run_calls(database, :one_peer, job => send(mailer, site_url, job))
}

fn send(mailer: Mailer, site_url: Href, job: jobs.Job<Letter>) {
  Letter { parent_id, update_id, actor_id } = job.value
  member = database.members().get(parent_id) else return
  if member.disabled { return }
  stored = database.state().updates.get((parent_id, update_id)) else return
  update = access.own_update(parent_id, stored) else return

  // A letter counts once, however many tries it takes.
  is_counted = not actor_id.is_empty() and job.earlier_tries == 0
  if is_counted and not rate.spend(from_one_parent, "{actor_id} {parent_id}", 1) { return }

  address =
    smtp.Address.parse_international(member.name) else fail jobs.give_up(error.other("bad address"))
  link: Href = "{site_url}/items/{update.item_id}"
  message = smtp.Mail {
    sender: smtp.Mailbox { name: "Back Before the Next Baby", address: mailer.sender },
    to: [smtp.Mailbox { name: "", address }],
    subject: "News from your class's lending board",
    text: "{update.text}\n\n{link}\n\nYou can turn these emails off in your account.\n",
  }

  jobs.require_sent(mail.try_send_smtp(mailer.relay, job.idempotency_key, message))
}
