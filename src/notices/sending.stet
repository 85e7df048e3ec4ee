// Hands the queued notices to the relay.
part of notices

// Sends until the server stops. account_mail logs what's wrong with the settings.
pub fn send_queued() {
  (mailer, site_url) = (mail_settings.mailer(), mail_settings.site_url()) catch _ { return }

  // A file's mails go one at a time, so that a slow one can't be overtaken once it's worded.
  options = jobs.Options { max_concurrent_per_owner: 1 }
  Notices {}.run(
    database,
    :one_peer,
    job => send(mailer, site_url, job),
    save_outcome,
    options: options,
  )
}

fn send(mailer: Mailer, site_url: Href, job: jobs.Job<Notice>) -> Outcome {
  notice = job.value.without_her_words(database.state())
  address =
    smtp.Address.parse_international(notice.to) else fail jobs.give_up(error.other("bad address"))
  message = smtp.Mail {
    sender: smtp.Mailbox { name: "The Right Three References", address: mailer.sender },
    to: [smtp.Mailbox { name: "", address }],
    subject: notice.subject,
    text: "{notice.worded(database.state(), Clock.now())}\n\n{notice.link(site_url)}\n",
  }

  verdict = mail.try_send_smtp(mailer.relay, job.idempotency_key, message)
  jobs.require_sent(verdict) catch e {
    is_final = job.is_last_try or verdict is :give_up(_, _)
    if not (is_final and notice.topic is :request) { fail e }
    logging.error("gave up on a mail to a referee: {e}")
    return :given_up(mailing_of(job))
  }

  :sent
}
