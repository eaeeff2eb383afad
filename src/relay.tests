// A mail relay that a scene plays by hand. Stet's own counts a mail as soon as it's sent, so it
// can't show one that's overtaken or refused.
import server/scenarios { close, kill, listen_at, start, wait, write }
import ./emails { let_mail_go }

// Where the relay can keep a mail waiting. At `:end` it has all of the text.
pub type Stage = sender | recipient | end

// A connection on which the server is waiting for the answer at `stage`.
pub data Attempt { line: Text, stage: Stage = :sender, to: Text = "", text: Text = "" }

// `taken` is in the order in which the mail would reach its readers.
pub type Relay { calls: Int = 0, taken: List<Attempt> = [] }

const port = 2525

// Restarts the server with this relay, which only answers while the scene is playing it.
pub fn Relay.new() -> Relay {
  let_mail_go()
  kill()
  start(["SMTP=127.0.0.1:{port}"])
  var relay = Relay {}
  relay.listen()
  relay
}

fn Relay.newest_line(self) -> Text { "relay {@calls}" }

fn Relay.listen(edit self) {
  @calls += 1
  listen_at(@newest_line(), port)
}

fn say(line: Str, words: Str, patience: Duration = 1s) -> Text {
  write(line, "{words}\r\n", patience).map(reply => copy reply.body).join("")
}

// Answers the next call that comes within that time, and leaves it waiting at that stage.
pub fn Relay.hold(edit self, stage: Stage, within: Duration = 2s) -> Attempt? {
  var attempt = Attempt { line: @newest_line() }
  hello = say(attempt.line, "220 relay", patience: within)
  @listen()
  if hello.is_empty() {
    close(attempt.line)
    return none
  }

  _ = say(attempt.line, "250 relay")
  attempt.go_on_to(stage)
  attempt
}

fn Attempt.go_on_to(edit self, stage: Stage) {
  if @stage is :sender and stage is not :sender {
    @to = say(@line, "250 OK")
    @stage = :recipient
  }

  if @stage is :recipient and stage is :end {
    _ = say(@line, "250 OK")
    @text = say(@line, "354 Go on")
    @stage = :end
  }
}

// Takes the mail, unless the server hung up before it had sent it all.
pub fn Relay.accept(edit self, take attempt: Attempt) {
  attempt.go_on_to(:end)
  attempt.answer("250 Taken")
  if attempt.text.ends_with("\r\n.\r\n") { @taken.push(attempt) }
}

// Gives that answer, and hangs up.
pub fn Attempt.answer(self, words: Str) {
  _ = say(@line, words)
  close(@line)
}

// Takes each mail at once, until none has come for that long.
pub fn Relay.work(edit self, until_quiet_for: Duration = 2s) {
  while @hold(:end, within: until_quiet_for) is some(attempt) { @accept(attempt) }
}

// Refuses connections for that long.
pub fn Relay.go_down(edit self, time: Duration) {
  close(@newest_line())
  wait(time)
  @listen()
}

// The subject of each mail that has reached that parent.
pub fn Relay.mail_to(self, name: Str) -> List<Text> {
  @taken.filter(it => it.to.contains("<{name}@")).map(it => {
    header =
      it.text.replace("\r\n ", " ").lines().first_where(line => line.starts_with("Subject: "))
    Text((header else panic("a mail has a subject")).cut(' ').1 else "")
  })
}
