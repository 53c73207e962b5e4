// What's being typed in one of the editor's fields, and when it counts.
//
// An edit can move anything on the page, and a press takes the focus from a field before it has
// become a click. So typing that's left by a press only counts as that press ends.
import ./choice
import ./editor
import ./refusals
import ./rules/design { Measure }
import ./rules/sighting { Sighting }

pub type Field = street_name | trader | sign_words | amount(Quantity)

// A position is that of a thing's left end, and has no limits but the street's.
pub type Quantity = position | measure(Measure)

// `owner` is the thing that it's typed for. It only shows in its field until another is chosen.
data Entry {
  field: Field,
  text: Text,
  owner: Sighting,
  choice_serial: Int,
  is_held: Bool = false,
  is_left: Bool = false,
}

var entry: Entry? = none

pub fn text_in(field: Field) -> Text? {
  if @entry is some(it) and (it.field, it.choice_serial) == (field, choice.serial) {
    it.text
  } else {
    none
  }
}

pub fn note(field: Field, text: Str) {
  if text_in(field) is none { finish() }
  owner = @entry?.owner else choice.sight(choice.piece) else return
  @entry = Entry { field, text, owner, choice_serial: choice.serial }
}

pub fn leave_field() {
  if edit @entry is some(entry) { entry.is_left = true }
  if @entry?.is_held == false { finish() }
}

pub fn begin_press() {
  if edit @entry is some(entry) { entry.is_held = true }
}

pub fn end_press() {
  if edit @entry is some(entry) { entry.is_held = false }
  if @entry?.is_left == true { finish() }
}

// A press can also end outside the page, on a disabled button or in one of the browser's menus.
task hear_of_other_endings {
  run while @entry?.is_held == true

  await Window.wait_for(["pointerup", "pointercancel", "contextmenu", "keydown", "blur"])
  end_press()
}

pub fn finish() {
  Entry { field, text, owner, .. } = @entry.take() else return
  match field {
    :street_name => editor.change_street(:rename(text))
    :trader => editor.change_stall(owner, it => it.trader = text)
    :sign_words => editor.change_fixture(owner, it => it.shape = :sign(text))
    :amount(quantity) => enter_amount(owner, quantity, text.to_float())
  }
}

// `scale` is how many of a quantity's own units there are in one of those that are typed.
pub table Unit | label: Str | scale: F64 {
  ticks        | "ticks"    | 1.0
  drops        | "drops"    | 1.0
  columns      | "m"        | 10.0
  centimeters  | "m"        | 100.0
}

pub fn Quantity.unit(self) -> Unit {
  match self {
    :measure(:pace) => :ticks
    :measure(:mark) => :drops
    :measure(:post_height) | :measure(:top) => :centimeters
    else => :columns
  }
}

pub fn Quantity.step(self) -> Int {
  if self is :measure(measure) { measure.step } else { 1 }
}

fn enter_amount(owner: Sighting, quantity: Quantity, typed: F64?) {
  scale = quantity.unit().scale

  // The bounds keep sums from overflowing. The rules give the real limits.
  exact = (typed else return refuse(quantity, "That needs a number.")).clamp(-1e6, 1e6) * scale
  if (exact - exact.round()).abs() < 1e-6
      and exact.round().to_int() is some(whole)
      and whole % quantity.step() == 0 {
    set_amount(owner, quantity, whole)
  } else if scale == 1.0 {
    refuse(quantity, "That needs a whole number.")
  } else {
    refuse(quantity, "Everything moves in steps of 10 cm.")
  }
}

// However the longest reach is mistyped, its refusal gives its limits.
fn refuse(quantity: Quantity, reason: Str) {
  if quantity is not :measure(:longest_reach) { return editor.refuse(reason) }
  editor.refuse("{reason} {refusals.limits(:longest_reach)}")
}

fn set_amount(owner: Sighting, quantity: Quantity, amount: Int) {
  match quantity {
    :measure(:pace) => editor.change_street(:set_pace(amount))
    :measure(:width) => editor.change_stall(owner, it => it.width = amount)
    :measure(:mark) => editor.change_stall(owner, it => it.mark = amount)
    :measure(:post_height) => editor.change_stall(owner, it => it.post_height = amount)
    :measure(:longest_reach) => editor.change_stall(owner, it => it.longest_reach = amount)
    :measure(:cord) => editor.change_stall(owner, it => it.cord = amount)
    :measure(:length) => editor.change_fixture(owner, it => it.length = amount)
    :measure(:top) => editor.change_fixture(owner, it => it.top = amount)
    :position if owner.piece is :stall(_) => editor.change_stall(owner, it => it.left = amount)
    :position => editor.change_fixture(owner, it => it.left = amount)
  }
}
