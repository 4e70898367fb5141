// The workshop's controls, which stand beside the yard.
import icons { Icon }
import ./controls { RigChoice }
import ./design { Design }
import ./game
import ./layout { Kind, Layout }
import ./pieces { Tool }
import ./scorecard { Scorecard }
import ./words { wheel_name }
import ./workshop { rearrange }

pub view WorkshopView(design: Design) {
  <div class="workshop">
    <Tools/>
    <Settings layout={design.layout}/>
    <label>"Name" <input value={design.name} on.input={workshop.rename(value)}/></label>
    <Scorecard level={game.level} ride={game.ride}/>
  </div>
}

view Tools() {
  <div class="row">
    <div class="segmented" role="group" aria-label="What a press on the yard does">
      for tool in Tool.all {
        <button aria-pressed={tool == pieces.tool} on.click={pieces.choose_tool(tool)}>
          {tool.label}
        </button>
      }
    </div>
    if pieces.is_arranging {
      <button
        class="icon end"
        aria-label="Remove piece"
        title="Remove piece"
        disabled={pieces.chosen is none}
        on.click={pieces.remove_chosen()}
      >
        <Icon name={icons.trash_2}/>
      </button>
    }
  </div>
  if pieces.next_kind is some(kind) {
    <div class="fields"><KindField kind={kind} on.set={pieces.choose_next(value)}/></div>
  }
}

view KindField(kind: Kind, on.set: Kind) {
  match kind {
    :lump(chosen) => <label class="wheel">
      "Wheel"
      <select aria-label="Wheel" value={chosen} on.change={on.set(:lump(value))}>
        for wheel in pieces.wheels { <option value={wheel.name}>{wheel_name(wheel)}</option> }
      </select>
    </label>
    :bowl(radius) => <Centimeters label="Radius" amount={radius} on.set={on.set(:bowl(value))}/>
  }
}

view Settings(layout: Layout) {
  <div class="row settings">
    <RigChoice chosen={layout.rig} on.choose={rearrange(it => it.rig = value)}/>
    <label>
      <input
        type="checkbox"
        checked={layout.allows_reversing}
        on.change={rearrange(it => it.allows_reversing = checked)}
      />
      "Reversing"
    </label>
  </div>
  <div class="fields">
    <Centimeters
      label="Entrance"
      amount={layout.entrance}
      on.set={rearrange(it => it.entrance = value)}
    />
    <Centimeters label="Gate" amount={layout.gate} on.set={rearrange(it => it.gate = value)}/>
  </div>
}

view Centimeters(label: Str, amount: Int, on.set: Int) {
  <label>
    {label}
    <span class="input">
      <input type="number" aria-label={label} value={amount} on.change={on.set(value)}/>
      <small>"cm"</small>
    </span>
  </label>
}
