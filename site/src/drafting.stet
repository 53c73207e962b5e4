// The panel for editing: which thing is chosen, its fields, and the tools that add and remove.
import icons { Icon }
import ./bench { UndoAndRedo }
import ./editor
import ./holds { AddButton }
import ./refusals
import ./rules/additions { Kind }
import ./rules/design { Design, FixtureDesign, Measure, StallDesign }
import ./rules/edits { Piece }
import ./rules/solid { Side }
import ./rules/street { Wares }
import ./words
import ./workshop

pub view Drafting(design: Design) {
  <div class="notes">
    <div class="advice">
      if editor.message.is_empty() {
        <p>{extent(editor.proposed else design, editor.in_hand)}</p>
      }
      <p role="status">{editor.message}</p>
    </div>
    if workshop.best_rig is some(best) {
      <p class="best-used">"Your best rig uses " <b>{words.length(best.total_reach())}</b></p>
    }
  </div>
  <div class="row">
    <PiecePicker design={design}/>
    <div class="row tools">
      for kind in Kind.all {
        <AddButton kind={kind}><Icon name={icons.plus}/>{kind.name}</AddButton>
      }
      <button
        id="remove"
        class={if holds.is_about_to_remove { "danger" } else { "ghost" }}
        on.click={editor.remove()}
      >
        <Icon name={icons.trash_2}/>"Remove"
      </button>
      <UndoAndRedo/>
    </div>
  </div>
  <div class="fields">
    <div
      class="chosen"
      role="group"
      aria-label={words.piece(design, editor.piece)}
      key={editor.choices}
    >
      match editor.piece {
        :stall(index) => <StallFields stall={design.stalls[index]}/>
        :fixture(index) => <FixtureFields fixture={design.fixtures[index]}/>
      }
    </div>
    <div class="whole" role="group" aria-label="The street">
      <Words
        label="Street’s name"
        text={design.name}
        on.set={editor.change_street(:rename(value))}
      />
      <Amount
        label="Pace"
        measure={:pace}
        amount={design.pace}
        on.set={editor.change_street(:set_pace(value))}
      />
    </div>
  </div>
}

fn extent(design: Design, piece: Piece) -> Text {
  (left, width) = match piece {
    :stall(index) => (design.stalls[index].left, design.stalls[index].width)
    :fixture(index) => (design.fixtures[index].left, design.fixtures[index].length)
  }

  "{words.piece(design, piece)} is from {words.length(left)} to {words.length(left + width - 1)}."
}

view PiecePicker(design: Design) {
  <div class="picker" role="group" aria-label="Thing to edit">
    for index, stall in design.stalls key index {
      <button
        class="ghost swatch stall-{stall.color}"
        aria-pressed={editor.piece == Piece.stall(index)}
        on.click={editor.choose(:stall(index))}
      >
        {stall.trader}
      </button>
    }
    for index in 0..design.fixtures.size {
      <button
        class="ghost"
        aria-pressed={editor.piece == Piece.fixture(index)}
        on.click={editor.choose(:fixture(index))}
      >
        {words.piece(design, :fixture(index))}
      </button>
    }
  </div>
}

view StallFields(stall: StallDesign) {
  <Words label="Trader" text={stall.trader} on.set={editor.change_stall(it => it.trader = value)}/>
  <label class="wide">
    "Wares"
    <select value={stall.wares} on.change={editor.change_stall(it => it.wares = value)}>
      for wares in Wares.all { <option value={wares.name}>{wares.label}</option> }
    </select>
  </label>
  <Amount label="From" amount={stall.left} on.set={editor.change_stall(it => it.left = value)}/>
  <Amount
    label="Width"
    measure={:width}
    amount={stall.width}
    on.set={editor.change_stall(it => it.width = value)}
  />
  <label>
    "Post"
    <select value={stall.opens} on.change={editor.change_stall(it => it.opens = value)}>
      <option value={Side.right.name}>"at left"</option>
      <option value={Side.left.name}>"at right"</option>
    </select>
  </label>
  <Amount
    label="Post’s height"
    measure={:post_height}
    amount={stall.post_height}
    on.set={editor.change_stall(it => it.post_height = value)}
  />
  <Amount
    label="Longest reach"
    measure={:longest_reach}
    amount={stall.longest_reach}
    on.set={editor.change_stall(it => it.longest_reach = value)}
  />
  <Amount
    label="Cord"
    measure={:cord}
    amount={stall.cord}
    on.set={editor.change_stall(it => it.cord = value)}
  />
  <Amount
    label="Mark"
    measure={:mark}
    amount={stall.mark}
    on.set={editor.change_stall(it => it.mark = value)}
  />
}

view FixtureFields(fixture: FixtureDesign) {
  match fixture.shape {
    :sign(text) => <Words
      label="Words"
      text={text}
      on.set={editor.change_fixture(it => it.shape = :sign(value))}
    />
    :gutter(runs) => <label class="wide">
      "Runs"
      <select value={runs} on.change={editor.change_fixture(it => it.shape = :gutter(value))}>
        for side in Side.all { <option value={side.name}>"to the {side.name}"</option> }
      </select>
    </label>
  }
  <Amount label="From" amount={fixture.left} on.set={editor.change_fixture(it => it.left = value)}/>
  <Amount
    label="Length"
    measure={:length}
    amount={fixture.length}
    on.set={editor.change_fixture(it => it.length = value)}
  />
  <Amount
    label="Top"
    measure={:top}
    amount={fixture.top}
    on.set={editor.change_fixture(it => it.top = value)}
  />
}

view Words(label: Str, text: Text, on.set: Text) {
  <label class="wide">
    {label}<input autocomplete="off" value={text} on.change={on.set(value)}/>
  </label>
}

// `scale` is how many of a measure's own units there are in one of those that are typed.
table Unit    | label: Str | scale: F64 {
  ticks       | "ticks"    | 1.0
  drops       | "drops"    | 1.0
  columns     | "m"        | 10.0
  centimeters | "m"        | 100.0
}

fn unit_of(measure: Measure?) -> Unit {
  match measure {
    some(:pace) => :ticks
    some(:mark) => :drops
    some(:post_height) | some(:top) => :centimeters
    else => :columns
  }
}

// With no measure, it's a position in the street.
view Amount(label: Str, measure: Measure? = none, amount: Int, on.set: Int) {
  live unit = unit_of(measure)
  live step = measure?.step else 1

  // However the longest reach is mistyped, its refusal gives its limits.
  fn refuse(reason: Str) {
    limits = if measure is some(:longest_reach) { " {refusals.limits(:longest_reach)}" } else { "" }
    editor.refuse(reason + limits)
  }

  fn enter(typed: F64?) {
    // The bounds keep sums from overflowing. The rules give the real limits.
    exact = (typed else return refuse("That needs a number.")).clamp(-1e6, 1e6) * @unit.scale
    if (exact - exact.round()).abs() < 1e-6
        and exact.round().to_int() is some(whole)
        and whole % @step == 0 {
      on.set(whole)
    } else if @unit.scale == 1.0 {
      refuse("That needs a whole number.")
    } else {
      refuse("Everything moves in steps of 10 cm.")
    }
  }

  <label>
    {label}
    <span class="input" class.counted={@unit.scale == 1.0}>
      <input
        type="number"
        aria-label={label}
        step={F64(@step) / @unit.scale}
        value={(F64(amount) / @unit.scale).to_fixed(if @unit.scale == 1.0 { 0 } else { 1 })}
        on.change={enter(value.to_float())}
      />
      {@unit.label}
    </span>
  </label>
}
