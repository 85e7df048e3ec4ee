import server/scenarios {
  PeerResponse, checkpoint, listen_at, set_peer, start, wait, write, write_bytes,
}
import ../../share/terms { Kind, Terms }
import ../main { play }
import ../scenes {
  ann_has_applied, as_teacher, asks, joined, last_mail_to, mails_to, revise_to, usual_terms, writes,
}
import ../statements { Reference }

with scenarios

test "a mail that was held up doesn't call a file complete when it no longer is" {
  play(() => {
    scene = ann_has_applied()
    _ = writes(scene, "tom", ["Teacher"])
    _ = writes(scene, "cal", ["Community member"])
    (eve, id) = (joined("eve"), asks(scene, "eve"))
    wait(20s)
    set_peer("smtp", :down)
    eve.send(Server.statements.send(id, Reference { ..as_teacher, ticks: ["Employer"] }))
    wait(10m)

    since = checkpoint()
    set_peer("smtp", :ok)
    revise_to(eve, id, as_teacher)
    wait(20m)
    expect mails_to("ann", since).size == 2
    expect last_mail_to("ann", since).contains("is still missing: Employer.")
  })
}

test "whichever mail is held up, and however, the last one says how the file stands" {
  set_time_limit(5m)
  held_up = each(0..3)
  (trouble, duration) = (each(PeerResponse.down, :drop, :stall, :slow(20s)), each(1s, 30s, 10m))
  play(() => {
    scene = ann_has_applied()
    (tom, id, since) = (joined("tom"), asks(scene, "tom"), checkpoint())
    for turn in 0..=3 {
      set_peer("smtp", if turn == held_up { trouble } else { :ok }, optional: true)
      match turn {
        0 => tom.send(Server.statements.decline(id))
        1 => tom.send(Server.statements.send(id, as_teacher))
        2 => revise_to(tom, id, Reference { ..as_teacher, ticks: ["Employer"] })
        else => revise_to(tom, id, Reference { ..as_teacher, ticks: ["Community member"] })
      }

      wait(if turn == held_up { duration } else { 10ms })
    }

    wait(20m)
    expect last_mail_to("ann", since).contains("is still missing: Teacher, Employer.")
  })
}

// ## With a relay that's played by hand
// The scene's own relay lists a mail as soon as it's offered, however slow it then is to answer, so
// no mail can overtake another there.

const relay_port = 2525

// Greets the server on this connection, if it has made one, and returns the mails that it sends.
fn take_mails(connection: Str) -> List<Text> {
  var taken = List<Text>(), answer: Text = "220 relay"
  loop {
    heard = write_bytes(connection, "{answer}\r\n", 5s).bytes().utf8_lossy()
    if heard.is_empty() { return taken }
    if answer.starts_with("354") { taken.push(heard) }
    answer = match heard.trim() {
      "DATA" => "354 go on"
      "QUIT" => "221 bye"
      else => "250 ok"
    }
  }
}

test "a mail that the relay is slow to take isn't overtaken by a newer one" {
  play(() => {
    kinds: List<Kind> = [Kind { id: 1, name: "Teacher" }, Kind { id: 2, name: "Employer" }]
    (scene, tom) = (ann_has_applied(Terms { ..usual_terms, kinds }), joined("tom"))
    (_, id) = (writes(scene, "eve", ["Employer"]), asks(scene, "tom"))
    wait(20s)
    start(["SMTP=127.0.0.1:{relay_port}"])

    listen_at("slow", relay_port)
    tom.send(Server.statements.send(id, as_teacher))
    _ = write("slow", "", 1s)  // This accepts the connection, and leaves it waiting for a greeting.
    listen_at("quick", relay_port)
    revise_to(tom, id, Reference { ..as_teacher, ticks: ["Employer"] })

    taken = take_mails("quick") + take_mails("slow") + take_mails("quick")
    expect taken.all(mail => mail.contains("To: ann@example.com"))
    expect taken.size == 2 and taken[1].contains("is still missing: Teacher.")
    expect taken[0].contains("is complete.")
  })
}
