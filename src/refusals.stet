// Why a command wasn't carried out, and the word that the radio is sent.
pub table Refusal   | word: Str {
  bad_command       | "bad-command"
  hub_full          | "hub-full"
  not_logged_in     | "not-logged-in"
  already_logged_in | "already-logged-in"
  call_sign_taken   | "call-sign-taken"
  wrong_key         | "wrong-key"
  try_later         | "try-later"
  not_instructor    | "not-instructor"
  channel_busy      | "channel-busy"
  already_talking   | "already-talking"
  not_talking       | "not-talking"
  no_such_call      | "no-such-call"
  two_emergencies   | "two-emergencies"
  no_such_mayday    | "no-such-mayday"
  still_calling     | "still-calling"
}
