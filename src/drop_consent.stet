// The teacher's tick. Before a form removes released or canceled lessons, she's asked about just
// those, since families would have to release them all over again after a slip in a date.
import calls
import codec
import sha256
import ../share/consent
import ./lesson { Snapshot }

// Which released or canceled lessons a change may remove. `as_ticked` has the code of the question
// that the teacher has agreed to, if any.
pub type MayDrop = nothing | as_ticked(Text?) | anything

// Fails with the question, unless she has agreed to lose these lessons or needn't be asked.
pub fn check(dropped: [Snapshot], may_drop: MayDrop) {
  claim succeeds
    == (dropped.is_empty() or may_drop is :anything or may_drop == :as_ticked(code_for(dropped)))

  if dropped.is_empty() or may_drop is :anything { return }
  code = code_for(dropped)
  if may_drop == :as_ticked(code) { return }
  lessons = dropped.size.with_noun("released or canceled lesson", "released or canceled lessons")
  minutes = dropped.sum(it => it.lesson.credit())
  fail calls.invalid("This would remove {lessons}, which earned {minutes.with_commas()} minutes.")
    .with_code(code)
}

// It's a hash, since a list of thousands of lessons would be too long to send back.
fn code_for(dropped: [Snapshot]) -> Text {
  lines = dropped.map(it => "{it.id} {it.lesson.date} {it.lesson.credit()}").join("\n")
  "{consent.code_prefix}{codec.hex(sha256.sha256(lines))}"
}
