// A change that would remove released or canceled lessons is refused with a question, whose code
// stands for just those lessons and their minutes. To go ahead, a form sends that code back.
import calls { CallError }

pub const code_prefix = "drops_releases:"

pub fn is_question(refusal: CallError) -> Bool { (refusal.code else "").starts_with(code_prefix) }
