// Lines up a reading's fields with its columns. Between spaces, a letter has joined the nearest
// number, and only the heading can show that it has a column of its own.
import ./cells
import ./columns { Column }
import ./fields { Fields, Separator }

// How few fields a whole line can have before it's lined up. Only a name after the last quantity is
// allowed for, since one before it may be the first word of a title, as in "Channel current".
fn fewest_fields(titled: [Column], separator: Separator) -> Int {
  others = titled.filter(column => not column.holds_statuses())
  if separator is not :spaces { return others.size }
  (others.find_last_where(column => column.purpose() is not :label) else -1) + 1
}

// Whether lines can have this many fields. Between spaces, a status may have three words.
pub fn allows_width(titled: [Column], separator: Separator, width: Size) -> Bool {
  has_phrases = separator is :spaces and titled.any(column => column.holds_statuses())
  fewest_fields(titled, separator) <= width <= titled.size + if has_phrases { 2 } else { 0 }
}

pub fn aligned(take split: Fields, titled: [Column]) -> List<Text> {
  if split.separator is not :spaces { return split.texts }
  var texts = take split.texts
  for at, column in titled {
    match column.purpose() {
      :status | :limit_flag | :limit_status => {
        // "Compliance Status" may have been two titles, with a cell each.
        has_own_yes =
          column.purpose() is :limit_status and texts.get(at - 1)?.ends_with(" Y") == true
        if texts.size < titled.size or has_own_yes { add_status(edit texts, at) }
        if texts.size > titled.size { join_phrase(edit texts, at, titled) }
      }
      :label => {
        needed = at + titled[at..].count(later => not later.holds_statuses())
        if texts.size < needed { add_name(edit texts, at) }
        pass_status_on(edit texts, at, titled)
      }
      :quantity | :counter | :time => {}
    }
  }

  texts
}

// A status may be a phrase, which takes the line's spare words.
fn join_phrase(edit texts: List<Text>, at: Size, titled: [Column]) {
  end = at + 1 + texts.size - titled.size
  if titled.get(at + 1)?.purpose() is some(:status | :limit_status)
      or not is_phrase(texts[at..end]) {
    return
  }

  texts[at] = texts[at..end].join(" ")
  texts.remove_range(at + 1, end)
}

// "C probe slipped" and "ON probe slipped" are a status and a remark.
fn is_phrase(words: [Text]) -> Bool {
  cells.status_code(words[0]) is none
    and not columns.is_yes(words[0])
    and not words.any(word => cells.is_number(word) or cells.hexadecimal(word) is not none)
}

// Gives a column of statuses its field, which is blank unless the field before had taken it.
fn add_status(edit texts: List<Text>, at: Size) {
  if space_before_status(texts, at - 1) is some(space) {
    cut_in_two(edit texts, at - 1, space)
  } else if at < texts.size {
    texts.insert(at, "")
  }
}

// Where to cut a field that has taken the status of the column after it.
pub fn space_before_status(texts: [Text], at: Int) -> Size? {
  space = try texts.get(at)?.find_last(' ')
  if is_status(texts[at][space + 1..], has_units(texts, except: at)) { space } else { none }
}

fn is_status(word: Str, line_has_units: Bool) -> Bool {
  if word is "V" | "W" { return not line_has_units }
  word == "Y" or cells.status_of(word) is not :unknown
}

// An instrument writes units beside all of its numbers or none.
fn has_units(texts: [Text], except: Int) -> Bool {
  any at, text in texts {
    at != except and cells.written_unit(text) is some(unit) and not unit.base.is_empty()
  }
}

// A name such as C or A has joined the number after it, or the one before.
fn add_name(edit texts: List<Text>, at: Size) {
  if texts.get(at) is some(own) and own.get(1) == ' ' and own[0].is_letter() {
    cut_in_two(edit texts, at, 1)
    return
  }

  before = texts.get(at - 1) else return
  space = if has_units(texts, except: at - 1) { before.find_last(' ') } else { before.find(' ') }
  if space is some(found) and before[found + 1].is_letter() {
    cut_in_two(edit texts, at - 1, found)
  }
}

// A name has no status, so one that it took is from the column beside it.
fn pass_status_on(edit texts: List<Text>, at: Size, titled: [Column]) {
  own = copy (texts.get(at) else return)
  (first, some(second)) = own.cut(' ') else return
  if at > 0 and cells.may_stand_before_number(first) {
    texts[at - 1].add(" {first}")
    texts[at] = second
  } else if cells.status_code(second) is not none {
    cut_in_two(edit texts, at, first.size)
    if titled.get(at + 1)?.purpose() == :quantity and at + 2 < texts.size {
      number = texts.remove(at + 2)
      texts[at + 1].add(" {number}")
    }
  }
}

fn cut_in_two(edit texts: List<Text>, at: Int, space: Size) {
  second = copy texts[at][space + 1..]
  texts[at].truncate(space)
  texts.insert(at + 1, second)
}
