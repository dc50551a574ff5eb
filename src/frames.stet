// Compares a line with the table that it may be in. That finds the readings that look like settings
// by themselves, because they have names, dates or remarks beside their numbers.
import ./alignment
import ./cells
import ./columns { Column }
import ./fields { Fields, Separator }

// `places` are the positions of a table's numbers, and `width` counts all of its fields. A heading
// such as "Die,Vg,Capacitance" shows only one place.
pub type Frame { separator: Separator, places: List<Int>, width: Size } where places.size >= 1

// A line fits in part if it's torn, or one of its numbers is blank or damaged.
pub type Fit = whole | in_part

// Between spaces, a status joins its number, so its column has no field.
pub fn of_heading(titled: [Column], separator: Separator, fewest_places: Int = 2) -> Frame? {
  with_fields = titled.filter(column => separator is not :spaces or not column.holds_statuses())
  of_flags(with_fields.map(column => column.may_be_quantity()), separator, fewest_places)
}

pub fn of_reading(split: Fields) -> Frame? {
  of_flags(split.texts.map(text => is_in_place_of_number(text)), split.separator, 2)
}

fn of_flags(has_number: [Bool], separator: Separator, fewest_places: Int) -> Frame? {
  places = List.filled_by(has_number.size, at => Int(at)).filter(at => has_number[at])
  if places.size < fewest_places {
    none
  } else {
    Frame { separator, places, width: has_number.size }
  }
}

// A number with a decimal comma can't be read, but its line is a reading all the same.
fn is_in_place_of_number(text: Str) -> Bool {
  cells.is_value(text.replace(",", ".")) or cells.is_failed(text)
}

pub fn Frame.fit(self, split: Fields) -> Fit? {
  if split.separator != @separator { return none }
  surplus = split.texts[min(@width, split.texts.size)..]
  if surplus.any(text => cells.is_value(text)) { return none }

  written =
    @places.filter_map(at => split.texts.get(at)?.trim()).filter(text => not text.is_empty())
  count = written.count(text => is_in_place_of_number(text) or cells.has_leading_status(text))
  if count == @places.size {
    // "Frequency,1e6" would fill a lone place too.
    has_two = count >= 2 or split.texts.count(text => is_in_place_of_number(text)) >= 2
    return if has_two { :whole } else { :in_part }
  }

  if count == 0 or not surplus.is_empty() { return none }

  // "D1,Vg,2" is a setting, and with no name to go by, so is "[1],2".
  has_one_damaged = count == written.size - 1
    and @places[0] > 0
    and (count >= 2 or is_in_place_of_number(written[0]) or not written[0][0].is_letter())
  if count == written.size or has_one_damaged { :in_part } else { none }
}

// Whether a line could be a whole reading with just one number, as under "Die,Vth".
pub fn Frame.fits_with_one_number(self, titled: [Column], split: Fields) -> Bool {
  @places is [place]
    and split.texts.get(place).map(is_in_place_of_number) == true
    and @fit(split) is not none
    and split.texts.size >= titled.count(column => not column.holds_statuses())
}

// Whether a line has a status where the heading starts with one, and then all of its numbers.
pub fn Frame.fits_after_status(self, titled: [Column], split: Fields) -> Bool {
  if split.separator != @separator or titled.first()?.holds_statuses() != true { return false }
  texts = alignment.aligned(split, titled)
  1 <= texts.size <= titled.size
    and titled[0].knows_status(texts[0])
    and every at, column in titled {
      not column.may_be_quantity() or texts.get(at).map(is_in_place_of_number) == true
    }
}

// What a line has before the table's first number, such as a device's name or a date.
pub fn Frame.name_in(self, split: Fields) -> Text { split.texts.first_items(@places[0]).join(" ") }

// Whether two names differ only in their digits, as D9 and D10 do, or two times of day.
pub fn are_alike(name: Str, other: Str) -> Bool {
  name.bytes.filter(byte => not byte.is_digit()) == other.bytes.filter(byte => not byte.is_digit())
}
