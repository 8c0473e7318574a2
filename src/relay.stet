// Hands one mail to an SMTP relay, and says truthfully how far it got.
import codec
import error
import net
import settings
import smtp
import tasks
import tls { Tls }

pub type Security = starttls | tls | plain

pub data Login { user: Text, password: settings.Secret }

pub data Relay { peer: settings.Peer, security: Security, login: Login? = none }

// Each case but the first holds the reason, which may have the relay's own words in it.
pub type Delivery =
  | accepted
  | not_sent(Text)  // The trouble may be with this mail alone.
  | unusable(Text)  // It wasn't sent, and the trouble came before the relay knew of this mail.
  | unsure(Text)    // The relay may have the whole mail, but didn't say so.

// These are the time limits of RFC 5321, 4.5.3.2.
const command_timeout = 5m
const final_reply_timeout = 10m

type Session { client: smtp.Client, body_ended: Bool = false, is_refused: Bool = false }

type Stopped { reason: Text }

// Whether the last thing that the relay said was a clear refusal.
spec fn was_refused() -> Bool {
  last smtp.Client.read(client, _, _) returned :failed(:refused) and 400 <= client.code <= 599
}

spec fn is_protected(relay: Relay) -> Bool {
  relay.security is :plain or Tls.connect returned :secured
}

pub fn Relay.deliver(self, mail: smtp.Mail) -> Delivery {
  require mail.to.size == 1
  claim (result is :accepted) == (smtp.Client.read returned :sent)

  // A relay has no mail until it gets the last line, which `end_data` writes.
  claim if result is :not_sent(_) | :unusable(_) {
    smtp.Client.end_data never called or was_refused()
  }

  claim if result is :unsure(_) { smtp.Client.end_data called and not was_refused() }

  // It's tried once, for this recipient alone, and what's sent is this mail.
  claim smtp.Client.new.calls.size <= 1
  claim before smtp.Client.new(_, _, recipients, _) { recipients == [mail.to[0].address] }
  claim before smtp.Client.write_data(_, body, _) {
    last smtp.Mail.write(written, _, _, text) returned _ and written == mail and body == text
  }

  // Unless the analyst chose plain, TLS is up before the mail or the password is given out.
  claim before smtp.Client.write_data(_, _, _) { is_protected(self) }
  claim before smtp.Client.sign_in(_, _, _, _) { is_protected(self) }

  var message = ""
  mail.write(Clock.now(), codec.hex(Random.bytes(16)), edit message) catch e {
    return :not_sent("{e}")
  }

  options = smtp.Options {
    start_tls: if @security is :plain { :never } else { :required },
    implicit_tls: @security is :tls,
    sign_in: if @login is none { :never } else { :password },
    size: message.size,
  }

  client = smtp.Client.new("[127.0.0.1]", mail.sender.address, [mail.to[0].address], options)
    else panic("the name is valid, and there's a recipient")

  var session = Session { client }
  @converse(edit session, message) catch e {
    return session.outcome_of(match e {
      Stopped(stopped) => stopped.reason
      error.Error(broken) => "{broken}"
    })
  }

  :accepted
}

// Returns once the relay has accepted the message.
fn Relay.converse(self, edit session: Session, message: Str) {
  proved require not session.body_ended and not session.is_refused
  proved require if @security is :starttls { session.client.is_waiting_for_tls() }
  claim succeeds == (smtp.Client.read returned :sent)
  claim session.body_ended == (smtp.Client.end_data called)
  claim session.is_refused == was_refused()

  connection = net.connect(@peer.host, @peer.port)
  if @security is :tls { @secure(connection) }

  var step = smtp.Step.need_input, out = List<u8>()
  loop {
    // Nothing is read after a refusal, and the client asks for nothing private until TLS is up.
    invariant if session.is_refused { step is :failed(_) }
    invariant is_protected(self)
      or (session.client.is_waiting_for_tls() and step is not :sign_in | :send_body)

    step = match step {
      :need_input => {
        timeout = if session.body_ended { final_reply_timeout } else { command_timeout }
        next = tasks.limit_waits(timeout, () => session.exchange(connection, edit out))
        if next is :sent { break }
        next
      }
      :start_tls => {
        @secure(connection)
        session.client.confirm_tls(edit out)
      }
      :sign_in => {
        login = @login else panic("the client only signs in if there's a login")
        session.client.sign_in(login.user, login.password.expose(), edit out)
      }
      :send_body => session.send_body(message, edit out)
      :sent => panic("only a reply can accept the mail")
      :partly_sent => panic("a mail has only one recipient")
      :failed(failure) => fail Stopped { reason: describe(failure, session.client) }
    }
  }

  connection.add(out) catch _ {}  // The mail is accepted whether or not QUIT arrives.
}

// Sends what's in `out`, and reads until the client has something new to say or do.
fn Session.exchange(edit self, connection: net.Conn, edit out: List<u8>) -> smtp.Step {
  proved require not @is_refused
  claim (succeeds and result is :sent) == (smtp.Client.read returned :sent)
  claim @is_refused == was_refused() and @body_ended == old @body_ended
  claim if @is_refused { succeeds and result is :failed(_) }
  claim if succeeds and (old self).client.is_waiting_for_tls() {
    @client.is_waiting_for_tls() and result is not :sign_in | :send_body
  }

  if not out.is_empty() { connection.add(out) }
  out.clear()
  loop {
    bytes = connection.next() else fail Stopped { reason: "the relay closed the connection" }
    step = @read(bytes, edit out)
    if step is not :need_input or not out.is_empty() { return step }
  }
}

fn Session.read(edit self, bytes: [u8], edit out: List<u8>) -> smtp.Step {
  step = @client.read(bytes, edit out)

  // The client also calls an odd 2xx code a refusal, though that relay may have taken the mail.
  @is_refused = step is :failed(:refused) and 400 <= @client.code <= 599
  step
}

fn Session.send_body(edit self, message: Str, edit out: List<u8>) -> smtp.Step {
  _ = @client.write_data(message, edit out)
  @body_ended = true
  @client.end_data(edit out)
}

fn Relay.secure(self, connection: net.Conn) {
  outcome = Tls.connect(connection, @peer.host, [], none, none)
  if outcome is not :secured {
    fail Stopped { reason: "TLS failed: {tls.describe_connect(outcome)}" }
  }
}

// Once the mail's last line may have left, only a clear refusal shows that it wasn't sent.
fn Session.outcome_of(self, reason: Str) -> Delivery {
  if @body_ended and not @is_refused { return :unsure(reason) }
  if @client.has_sent_mail_command { :not_sent(reason) } else { :unusable(reason) }
}

fn describe(failure: smtp.Failure, client: smtp.Client) -> Text {
  match failure {
    // The relay's words may quote the password.
    :refused if client.stage() is :sign_in => "the relay answered {client.code} to the login"
    :refused => "the relay answered {client.code} {client.last_reply_text}"
    :malformed => "the relay's answer isn't valid SMTP"
    :no_tls => "the relay doesn't offer TLS"
    :no_auth_method => "the relay doesn't take a password"
    :wrong_state => "the login can't be sent"
    :no_eight_bit | :no_utf8 => panic("every message and address is ASCII")
  }
}
