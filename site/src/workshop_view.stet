// The workshop's controls, which stand beside the yard.
import icons { Icon }
import ./controls { RigChoice }
import ./design { Design, Par, centimeters_in }
import ./entries { EntryButton }
import ./game
import ./layout { Kind, Layout, Piece }
import ./made { Need }
import ./pieces { Tool }
import ./scorecard { Scorecard }
import ./shelving
import ./words { kind_name, need_name, wheel_name }
import ./workshop { rearrange }

pub view WorkshopView(design: Design) {
  <div class="workshop">
    <Tools/>
    <Settings layout={design.layout}/>
    <div class="fields">
      <label class="name">
        "Name" <input value={design.name} on.input={workshop.rename(value)}/>
      </label>
      <ParField par={design.par}/>
    </div>
    <Scorecard level={game.level} ride={game.ride}/>
    <Keep design={design}/>
  </div>
}

// This is a text field, since a number field gives a blank for whatever it can't read.
view ParField(par: Par?) {
  <label>
    "Par"
    <span class="input">
      <input
        inputmode="numeric"
        aria-label="Par"
        placeholder="Usual"
        value={if par is some(meters) { "{meters}" } else { "" }}
        on.change={workshop.set_par(value)}
      />
      <small>"m"</small>
    </span>
  </label>
}

view Keep(design: Design) {
  live unmet = Need.all.filter(need => not need.is_met(design, game.ride))

  <EntryButton class="primary" disabled={not @unmet.is_empty()} on.press={shelving.keep()}>
    "Keep this yard"
  </EntryButton>
  <div class="needs" role="status">
    if not @unmet.is_empty() {
      "To be kept, it still needs:"
      <ul>
        for need in @unmet { <li>{need_name(need, game.ride.status)}</li> }
      </ul>
    }
  </div>
}

view Tools() {
  <div class="row">
    <div class="segmented" role="group" aria-label="What a press on the yard does">
      for tool in Tool.all {
        <button aria-pressed={tool == pieces.tool} on.click={pieces.choose_tool(tool)}>
          {tool.label}
        </button>
      }
    </div>
    if pieces.is_arranging {
      <button
        class="icon end"
        aria-label="Remove piece"
        title="Remove piece"
        disabled={pieces.chosen is none}
        on.click={pieces.remove_chosen()}
      >
        <Icon name={icons.trash_2}/>
      </button>
    }
  </div>
  if pieces.next_kind is some(kind) {
    <NewPiece kind={kind}/>
  } else if pieces.tool == :move {
    <PieceChoice/>
  }
}

view NewPiece(kind: Kind) {
  var x = 400
  var y = 200

  <PieceFields
    piece={Piece { kind, x: @x, y: @y }}
    on.set={
      pieces.choose_next(value.kind)
      @x = value.x
      @y = value.y
    }
  />
  <div class="row">
    <small>"Press on the yard, or"</small>
    <EntryButton on.press={pieces.put(Piece { kind, x: @x, y: @y }, none)}>
      "Lay it here"
    </EntryButton>
  </div>
}

view PieceChoice() {
  <select aria-label="Piece" value={pieces.chosen_index} on.change={pieces.choose(value)}>
    <option value="">"Drag a piece, or choose one here"</option>
    for index, piece in pieces.all key index {
      <option value="{index}">"{kind_name(piece.kind)} at {piece.x}, {piece.y}"</option>
    }
  </select>
  if pieces.chosen is some(piece) {
    <PieceFields piece={piece} on.set={pieces.put(value, pieces.chosen_index)}/>
  }
}

view PieceFields(piece: Piece, on.set: Piece) {
  <div class="fields">
    <KindField kind={piece.kind} on.set={on.set(Piece { ..piece, kind: value })}/>
    <Centimeters label="Across" amount={piece.x} on.set={on.set(Piece { ..piece, x: value })}/>
    <Centimeters label="Down" amount={piece.y} on.set={on.set(Piece { ..piece, y: value })}/>
  </div>
}

view KindField(kind: Kind, on.set: Kind) {
  match kind {
    :lump(chosen) => <label class="wheel">
      "Wheel"
      <select aria-label="Wheel" value={chosen} on.change={on.set(:lump(value))}>
        for wheel in pieces.wheels { <option value={wheel.name}>{wheel_name(wheel)}</option> }
      </select>
    </label>
    :bowl(radius) => <Centimeters label="Radius" amount={radius} on.set={on.set(:bowl(value))}/>
  }
}

view Settings(layout: Layout) {
  <div class="row settings">
    <RigChoice chosen={layout.rig} on.choose={rearrange(it => it.rig = value)}/>
    <label>
      <input
        type="checkbox"
        checked={layout.allows_reversing}
        on.change={rearrange(it => it.allows_reversing = checked)}
      />
      "Reversing"
    </label>
  </div>
  <div class="fields">
    <Centimeters
      label="Entrance"
      amount={layout.entrance}
      on.set={rearrange(it => it.entrance = value)}
    />
    <Centimeters label="Gate" amount={layout.gate} on.set={rearrange(it => it.gate = value)}/>
  </div>
}

view Centimeters(label: Str, amount: Int, on.set: Int) {
  <label>
    {label}
    <span class="input">
      <input
        type="number"
        aria-label={label}
        value={"{amount}"}
        on.change={on.set(centimeters_in(value, label)) catch fault { entries.refuse(fault) }}
      />
      <small>"cm"</small>
    </span>
  </label>
}
