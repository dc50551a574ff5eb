// Tells what a line of text between readings says.

// Whether it's a message, and not a setting.
pub fn is_remark(text: Str) -> Bool {
  lower = text.lower_ascii()
  ["warning", "error", "경고"].any(word => lower.contains(word))
    or (text.find_in(ascii_set("=:,;\t")) is none and not text.bytes.any(byte => byte.is_digit()))
}

// Whether it says that a run was stopped. Only a denial right beside the word for the stop counts.
pub fn is_abort(text: Str) -> Bool {
  lower = text.lower_ascii()

  // With more words, as in "User abort: No", these name a setting.
  if lower.trim_chars(ascii_set(" \t,;\"#")) is "user abort" | "측정 중지" { return true }

  parts = lower
    .replace("interrupted", "aborted")
    .replace("stopped by", "aborted by")
    .replace("중단", "aborted")
    .split_text("aborted")
    .map(part => copy part)
  any at in 1..parts.size {
    not ends_in_denial(parts[at - 1]) and not starts_with_denial(parts[at])
  }
}

// As in "not aborted", "uninterrupted" and "no sweep was aborted", but not "no contact, aborted".
fn ends_in_denial(before: Str) -> Bool {
  clause = before.split_in(ascii_set(",;")).last() else ""
  words = clause.split_in(ascii_set(" \t_#\"(:=")).filter(word => word is not "" | "been")
  before.ends_with("un")
    or (words is [.., last] and (last is "not" | "never" or last.ends_with("n't")))
    or (words is ["no" | "0", ..] and words[1..].all(word => is_about_runs(word)))
}

fn is_about_runs(word: Str) -> Bool {
  word.trim_suffix("s") is "sweep" | "run" | "measurement" or word is "was" | "were"
}

// "Aborted sweeps: 0" is a count, but "Aborted sweep: 0" says which one.
fn names_a_tally(word: Str) -> Bool {
  word is "sweeps" | "runs" | "count" | "flag" | "status" | "여부" | "사유" | "횟수"
}

const separators = ascii_set(":=?,;\t")

// As in "aborted: no" and "aborted by user = 0", but not "aborted at Vd = 0".
fn starts_with_denial(after: Str) -> Bool {
  rest = after.trim_start_chars(ascii_set(" _"))
  if ["조건", "없", "사유 없", "되지 않", "안 됨"].any(word => rest.starts_with(word))
      or is_no(rest) {
    return true
  }

  end = rest.find_in(separators) else return false
  name = rest[..end].split_in(ascii_set(" _\"")).filter(word => word is not "" | "the")
  (name is ["by", _] or name.all(word => names_a_tally(word))) and is_no(rest[end..])
}

// Whether the whole of the first value is a no, as it isn't in "no contact", "0 V" or "0,2".
fn is_no(text: Str) -> Bool {
  rest = text.trim_start_chars(ascii_set(":=?,;\t \"(-")).replace("  ", "\t")
  if rest.get(1) is some(',' | ';' | '\t') and rest[2..].trim().get(0)?.is_digit() == true {
    return false
  }

  value = rest[..rest.find_in(ascii_set(",;\t\"()|")) else rest.size]
  words = value.trim_suffix(".").words().list()
  words is ["no" | "not" | "none" | "false" | "off" | "0" | "없음" | "아니오" | "아니요", ..]
    and (words.size == 1 or words[1].has('='))
}

test "a denial of the stop itself counts" {
  expect not is_abort(
    each(
      "Aborted: No",
      "Aborted = 0",
      "aborted,false,,",
      `"Aborted","No"`,
      "Aborted\tOFF",
      "Aborted? No.",
      "Aborted: No (finished)",
      "Aborted: No, Errors: 2",
      "Aborted=0 Errors=2",
      "Aborted: No   Time: 10:32",
      "Stopped by user: no",
      "Aborted sweeps: 0",
      "Not aborted",
      "Status: has not been interrupted",
      "It wasn't stopped by the user",
      "Uninterrupted",
      "No sweep was aborted",
      "5 finished, 0 aborted",
      "중단 없음",
      "중단없음",
      "중단 사유 없음",
      "중단: 없음",
      "중단 여부: 아니오",
      "중단되지 않음",
      "중단 조건",
      "중단조건 = 10 mA",
      "User abort: No",
      "User abort enabled",
      "측정 중지 조건",
    )
  )
}

test "a denial of something other than the stop doesn't count" {
  expect is_abort(
    each(
      "Aborted at Vd = 0",
      "Aborted at point: 0",
      "Aborted: 0 of 5 sweeps done",
      "Aborted: 0:32",
      "Aborted,0,2",
      "Aborted sweep: 0",
      "Sweep 0 aborted",
      "Aborted by user, no data saved",
      "Aborted by power off",
      "Aborted by user at Vd = 0",
      "No contact, aborted",
      "Not finished: aborted",
      "Saved: no Aborted: yes",
      "Interrupted: No, Aborted: Yes",
      "Aborted = 1",
      "응답 없음 중단",
      "중단: 조건 초과",
      "중단 조건 도달로 측정 중단",
    )
  )
}

test "any text can be read as a message" (before: Text, after: Text) {
  _ = is_abort("{before}aborted{after}")
}
