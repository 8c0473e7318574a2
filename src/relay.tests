import server/scenarios { Checkpoint, mail_relay_address, run_command, set_peer }
import ./samples { address }

// A program that sends one mail, and prints how that went.
fn send_sample() -> u8 {
  peer = (settings.peer("RELAY") catch _ { none }) else panic("RELAY is set")
  mail = smtp.Mail {
    sender: smtp.Mailbox { name: "", address: address("treasury@group.example") },
    to: [smtp.Mailbox { name: "", address: address("ann@alpha.example") }],
    subject: "Sample",
    text: "Hello",
  }

  Console.print("{Relay { peer, security: :starttls }.deliver(mail)}")
  0
}

fn with_relay(scene: fn()) {
  variables: [Str] = ["RELAY={mail_relay_address("smtp")}"]
  scenarios.run(send_sample, autostart: false, settings: variables, scene)
}

fn mails_taken() -> Int { Checkpoint {}.outgoing_calls("MAIL ann@alpha.example").size }

test "a working relay accepts the mail" with scenarios {
  with_relay(() => {
    expect run_command("").stdout.contains("accepted")
    expect mails_taken() == 1
  })
}

test "a relay that's down, or has the wrong certificate, is unusable" with scenarios {
  with_relay(() => {
    if each(true, false) {
      set_peer("smtp", :down)
    } else {
      scenarios.set_certificate_problem("smtp", :wrong_host)
    }

    expect run_command("").stdout.contains("unusable")
    expect mails_taken() == 0
  })
}

test "a mail that the relay never confirms is unsure, and isn't sent again" with scenarios {
  with_relay(() => {
    set_peer("smtp", each<scenarios.PeerResponse>(:stall, :drop))
    expect run_command("").stdout.contains("unsure")
    expect mails_taken() == 1
  })
}

// Returns what's concluded if the relay gives these replies, and the session then ends.
fn outcome_after(replies: [Text]) -> Delivery {
  ann = address("ann@alpha.example")
  client = smtp.Client.new("[127.0.0.1]", ann, [ann], smtp.Options { start_tls: :never })
    else panic("it's valid")
  var session = Session { client }, out = List<u8>()
  for reply in replies {
    if session.read("{reply}\r\n", edit out) is :send_body {
      _ = session.send_body("Hello", edit out)
    }
  }

  session.outcome_of("why")
}

test "the outcome depends on how far the mail got" {
  expect outcome_after(["554 go away"]) == :unusable("why")
  expect outcome_after(["220 hi", "250 hi", "250 ok", "550 no such user"]) == :not_sent("why")

  up_to_body: List<Text> = ["220 hi", "250 hi", "250 ok", "250 ok", "354 go on"]
  expect outcome_after(up_to_body + ["451 try later"]) == :not_sent("why")
  expect outcome_after(up_to_body + ["554 spam"]) == :not_sent("why")
  expect outcome_after(up_to_body) == :unsure("why")
  expect outcome_after(up_to_body + ["nonsense"]) == :unsure("why")
  expect outcome_after(up_to_body + ["299 odd"]) == :unsure("why")
  expect outcome_after(up_to_body + ["451-half of a reply"]) == :unsure("why")
}

// Returns the reason that's given if the relay answers the password with this reply.
fn reason_after_login(method: Str, reply: Str) -> Text? {
  ann = address("ann@alpha.example")
  options = smtp.Options { implicit_tls: true, sign_in: :password }
  var client = smtp.Client.new("[127.0.0.1]", ann, [ann], options) else panic("it's valid")
  var out = List<u8>(), replies: List<Text> = ["220 hi", "250-hi\r\n250 AUTH {method}"]
  if method == "LOGIN" { replies += ["334 VXNlcm5hbWU6", "334 UGFzc3dvcmQ6"] }
  for earlier in replies {
    expect client.read("{earlier}\r\n", edit out) is :need_input | :sign_in
    if client.read("", edit out) is :sign_in { _ = client.sign_in("ann", "secret", edit out) }
  }

  :failed(failure) = client.read("{reply}\r\n", edit out) else return none
  describe(failure, client)
}

type ReplyCode = Int where 200 <= it <= 599

// The relay could quote the password in any form, or just part of it.
test "none of the relay's words about a login are repeated" (code: ReplyCode, words: Text) {
  said = "x" + words.replace("\r", "").replace("\n", "")
  other = "y".repeat(said.size)
  for method in ["PLAIN", "LOGIN"] {
    expect reason_after_login(method, "{code} {said}")
      == reason_after_login(method, "{code} {other}")
    expect reason_after_login(method, "{code}-{said}\r\n{code} {said}")
      == reason_after_login(method, "{code}-{other}\r\n{code} {other}")
    expect reason_after_login(method, "535 no") is some(reason) and reason.contains("535")
  }
}
