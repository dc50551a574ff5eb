// Takes the numbers and the marks from the end of a damaged line.
import unicode
import ./alignment
import ./cells
import ./columns { Column }
import ./fields
import ./numbers
import ./units { Unit }

// `places` are the columns that the line's last numbers have to fill. `names` are those of the
// readings beside it, which are neither numbers nor marks, though they may be D1 or C.
pub data Wanted { titled: [Column], places: [Int], names: [Text] }

// `texts` has a cell for each column up to the last place. `marks` are those for the limit that
// stand apart from the numbers. A line `is_plain` if only the usual separators and statuses come
// between them, so that it can't be a sentence, a date or a time.
pub data Salvage {
  texts: List<Text>,
  marks: List<Text>,
  is_plain: Bool,
  has_spare_number: Bool,
  has_worded_status: Bool,
}

pub fn of_line(line: Str, wanted: Wanted) -> Salvage? {
  found = try wanted.fill(pieces_of(line, word => if wanted.names.has(word) {
    word
  } else {
    spaced_out(word)
  }))

  as_written = wanted.fill(pieces_of(line, word => word))
  Salvage { ..found, is_plain: as_written?.is_plain == true and as_written?.texts == found.texts }
}

// A piece is a number with its unit and status, or else a phrase.
fn pieces_of(line: Str, respell: fn(Str) -> Text) -> List<Text> {
  var pieces = List<Text>()
  for part in line.split_in(ascii_set(",;|\t\"")) {
    texts = fields.split(part.split(' ').map(word => respell(word)).join(" ")).texts
    for run in texts.chunks_by(text => cells.is_number(text)) {
      if cells.is_number(run[0]) { pieces.extend(run) } else { pieces.push(run.join(" ")) }
    }
  }

  pieces
}

// Puts spaces around a word's stray characters and its numbers, so "xx3~C" becomes "xx 3 ~ C".
fn spaced_out(word: Str) -> Text {
  if is_whole(word) { return word }
  var spaced = ""
  for character in word.chars {
    spaced.add(if is_stray(character) { " {character} " } else { "{character}" })
  }

  spaced.words()
    .map(part => if is_whole(part) { copy part } else { around_numbers(part) })
    .join(" ")
}

fn is_whole(word: Str) -> Bool {
  has_number_after_slash =
    word.cut('/').1.map(rest => numbers.read_leading(rest) is not none) == true
  cells.hexadecimal(word) is not none
    or cells.is_failed(word)
    or (not has_number_after_slash and (cells.is_number(word) or units.parse(word) is not none))
}

fn is_stray(character: Char) -> Bool {
  character is not '0'..='9' | '.' | '+' | '-' | '−' | '(' | ')' | '[' | ']'
    and not unicode.is_letter(character)
}

fn around_numbers(word: Str) -> Text {
  var spaced = "", rest = word
  while not rest.is_empty() {
    if numbers.read_leading(rest) is some((_, after)) {
      spaced.add(" {rest[..rest.size - after.size]} ")
      rest = after
    } else {
      first = rest.first_chars(1)
      spaced.add(first)
      rest = rest[first.size..]
    }
  }

  spaced.trim()
}

fn Wanted.fill(self, take pieces: List<Text>) -> Salvage? {
  found = List.filled_by(pieces.size, at => at).filter(at => cells.is_number(pieces[at]))
  if found.size < @places.size { return none }
  chosen = found.last_items(@places.size)
  last_place = try @places.last()
  if not @may_end_with(pieces[chosen[chosen.size - 1] + 1..], last_place) { return none }

  var texts: List<Text> = List.filled(last_place + 1, ""), marks = List<Text>(), is_plain = true
  var has_worded_status = false
  marks.append(@marks_in(pieces[..chosen[0]], @titled[..@places[0]]))
  for rank, at in chosen {
    var loose = copy pieces[at + 1..chosen.get(rank + 1) else pieces.size]
    skipped = @titled[@places[rank] + 1..@places.get(rank + 1) else @titled.size]
    texts[@places[rank]] = pieces[at]
    if skipped.is_empty() and loose.any(text => cells.status_code(text) is none) {
      is_plain = false
    }

    if loose.is_empty()
        and skipped.first()?.holds_statuses() == true
        and alignment.space_before_status(pieces, at) is some(space) {
      loose.push(pieces[at][space + 1..])
      texts[@places[rank]].truncate(space)
    }

    marks.append(@marks_in(loose, skipped))
    if not loose.is_empty() and skipped.any(column => column.holds_statuses()) {
      has_worded_status = true
    }
  }

  Salvage { texts, marks, is_plain, has_spare_number: found.size > chosen.size, has_worded_status }
}

// Only statuses may follow the last number. In their own column they may be any words.
fn Wanted.may_end_with(self, rest: [Text], last_place: Int) -> Bool {
  words = rest.join(" ").words().map(word => copy word)
  last = words.last() else return true
  if @titled[last_place].holds_statuses() { return false }
  has_column = @titled[last_place + 1..].any(column => column.holds_statuses())
  is_status(last, has_column)
    and words.all(word => is_status(word, has_column) or word.char_list().all(is_stray))
}

fn is_status(word: Str, has_column: Bool) -> Bool {
  is_only_word = word.char_list().any(unicode.is_letter)
    and not word.bytes.any(byte => byte.is_digit())
    and units.parse(word) is none
  cells.status_code(word) is not none
    or (has_column and (is_only_word or cells.hexadecimal(word) is not none))
}

// The marks in pieces that stand where the columns `skipped` would.
fn Wanted.marks_in(self, pieces: [Text], skipped: [Column]) -> List<Text> {
  pieces.filter_map(piece => {
    is_denial = cells.is_denial(piece.upper_ascii())
    words = piece.words().filter(word => {
      not cells.is_number(piece) and (not is_denial or word.size == 1 or columns.is_yes(word))
    })

    phrase = piece.words().filter(word => cells.hexadecimal(word) is none).join(" ")
    mark_in(phrase, skipped, @names)
      else words
        .filter(word => word != ">")
        .filter_map(word => mark_in(word, skipped, @names))
        .first()
  })
}

// A small letter by itself is more likely to be damage, and a spare number's V to be its unit.
fn mark_in(text: Str, skipped: [Column], names: [Text]) -> Text? {
  var read_as = skipped
    .filter(column => column.holds_statuses())
    .map(column => column.read(column.purpose(), text))
  is_name = names.has(text) and skipped.any(column => column.purpose() is :label)
  if not is_name
      and cells.hexadecimal(text) is none
      and (text.size > 1 or text == text.upper_ascii()) {
    read_as.push(cells.parse(text, Unit { base: "V" }))
  }

  read_as.flat_map(cell => copy cell.status).first_where(code => cells.status_of(code).is_limit)
}
