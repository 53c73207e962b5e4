// The panel for editing: which thing is chosen, its fields, and the tools that add and remove.
import icons { Icon }
import ./choice
import ./editor
import ./editor_actions
import ./editor_drag
import ./editor_handles { AddButton }
import ./picking
import ./rigging_panel { UndoAndRedo }
import ./rules/additions { Kind }
import ./rules/design { Design, FixtureDesign, StallDesign }
import ./rules/edits { Piece }
import ./rules/sighting { Sighting }
import ./rules/solid { Side }
import ./rules/street { Wares }
import ./typing { Field, Quantity }
import ./words
import ./workshop

pub view EditorPanel(design: Design) {
  <div class="notes">
    <div class="advice">
      if editor.message.is_empty() {
        <p>{extent(editor_drag.design else design, editor_drag.piece)}</p>
      }
      <p role="status">{editor.message}</p>
    </div>
    if workshop.best_rig is some(best) {
      <p class="best-used">"Your best rig uses " <b>{words.length(best.total_reach())}</b></p>
    }
  </div>
  <div class="row">
    <PiecePicker design={design}/>
    <div class="row tools">
      for kind in Kind.all {
        <AddButton kind={kind}><Icon name={icons.plus}/>{kind.name}</AddButton>
      }
      <button
        id="remove"
        class={if editor_drag.is_about_to_remove { "danger" } else { "ghost" }}
        on.click={editor_actions.remove()}
      >
        <Icon name={icons.trash_2}/>"Remove"
      </button>
      <UndoAndRedo/>
    </div>
  </div>
  <div class="fields">
    <div
      class="chosen"
      role="group"
      aria-label={words.piece(design, choice.piece)}
      key={choice.serial}
    >
      seen = Sighting { design, piece: choice.piece }
      match choice.piece {
        :stall(index) => <StallFields stall={design.stalls[index]} seen={seen}/>
        :fixture(index) => <FixtureFields fixture={design.fixtures[index]} seen={seen}/>
      }
    </div>
    <div class="whole" role="group" aria-label="The street">
      <Words label="Street’s name" field={:street_name} text={design.name}/>
      <Amount label="Pace" quantity={:measure(:pace)} amount={design.pace}/>
    </div>
  </div>
}

fn extent(design: Design, piece: Piece) -> Text {
  (left, width) = match piece {
    :stall(index) => (design.stalls[index].left, design.stalls[index].width)
    :fixture(index) => (design.fixtures[index].left, design.fixtures[index].length)
  }

  "{words.piece(design, piece)} is from {words.length(left)} to {words.length(left + width - 1)}."
}

view PiecePicker(design: Design) {
  <div class="picker" role="group" aria-label="Thing to edit">
    for index, stall in design.stalls key index {
      <Pick piece={:stall(index)} class="swatch stall-{stall.color}">{stall.trader}</Pick>
    }
    for index in 0..design.fixtures.size {
      <Pick piece={:fixture(index)}>{words.piece(design, :fixture(index))}</Pick>
    }
  </div>
}

view Pick(piece: Piece, children: view(), ...button) {
  <button
    ...
    id={if choice.piece == piece { "picked" }}
    class="ghost"
    aria-pressed={choice.piece == piece}
    on.mousedown={picking.press(piece)}
    on.click={
      picking.click(event, piece)
      Window.focus("picked")
    }
  >
    children()
  </button>
}

view StallFields(stall: StallDesign, seen: Sighting) {
  <Words label="Trader" field={:trader} text={stall.trader}/>
  <label class="wide">
    "Wares"
    <select
      value={stall.wares}
      on.change={editor_actions.change_stall(seen, it => it.wares = value)}
    >
      for wares in Wares.all { <option value={wares.name}>{wares.label}</option> }
    </select>
  </label>
  <Amount label="From" quantity={:position} amount={stall.left}/>
  <Amount label="Width" quantity={:measure(:width)} amount={stall.width}/>
  <label>
    "Post"
    <select
      value={stall.opens}
      on.change={editor_actions.change_stall(seen, it => it.opens = value)}
    >
      <option value={Side.right.name}>"at left"</option>
      <option value={Side.left.name}>"at right"</option>
    </select>
  </label>
  <Amount label="Post’s height" quantity={:measure(:post_height)} amount={stall.post_height}/>
  <Amount label="Longest reach" quantity={:measure(:longest_reach)} amount={stall.longest_reach}/>
  <Amount label="Cord" quantity={:measure(:cord)} amount={stall.cord}/>
  <Amount label="Mark" quantity={:measure(:mark)} amount={stall.mark}/>
}

view FixtureFields(fixture: FixtureDesign, seen: Sighting) {
  match fixture.shape {
    :sign(text) => <Words label="Words" field={:sign_words} text={text}/>
    :gutter(runs) => <label class="wide">
      "Runs"
      <select
        value={runs}
        on.change={editor_actions.change_fixture(seen, it => it.shape = :gutter(value))}
      >
        for side in Side.all { <option value={side.name}>"to the {side.name}"</option> }
      </select>
    </label>
  }
  <Amount label="From" quantity={:position} amount={fixture.left}/>
  <Amount label="Length" quantity={:measure(:length)} amount={fixture.length}/>
  <Amount label="Top" quantity={:measure(:top)} amount={fixture.top}/>
}

view Words(label: Str, field: Field, text: Text) {
  <label class="wide">{label}<Input autocomplete="off" field={field} text={text}/></label>
}

view Amount(label: Str, quantity: Quantity, amount: Int) {
  unit = quantity.unit()

  <label>
    {label}
    <span class="input" class.counted={unit.scale == 1.0}>
      <Input
        type="number"
        aria-label={label}
        step={F64(quantity.step()) / unit.scale}
        field={:amount(quantity)}
        text={(F64(amount) / unit.scale).to_fixed(if unit.scale == 1.0 { 0 } else { 1 })}
      />
      {unit.label}
    </span>
  </label>
}

view Input(field: Field, text: Text, ...input) {
  <input
    ...
    value={typing.text_in(field) else text}
    on.input={typing.note(field, value)}
    on.change={typing.leave_field()}
    on.blur={typing.leave_field()}
  />
}
