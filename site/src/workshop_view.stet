// The workshop's controls, which stand beside the yard.
import ./controls { RigChoice }
import ./design { Design }
import ./game
import ./layout { Layout }
import ./scorecard { Scorecard }
import ./workshop { rearrange }

pub view WorkshopView(design: Design) {
  <div class="workshop">
    <Settings layout={design.layout}/>
    <label>"Name" <input value={design.name} on.input={workshop.rename(value)}/></label>
    <Scorecard level={game.level} ride={game.ride}/>
  </div>
}

view Settings(layout: Layout) {
  <div class="fields">
    <RigChoice chosen={layout.rig} on.choose={rearrange(it => it.rig = value)}/>
    <label>
      <input
        type="checkbox"
        checked={layout.allows_reversing}
        on.change={rearrange(it => it.allows_reversing = checked)}
      />
      "Reversing"
    </label>
  </div>
  <div class="fields">
    <Centimeters
      label="Entrance"
      amount={layout.entrance}
      on.set={rearrange(it => it.entrance = value)}
    />
    <Centimeters label="Gate" amount={layout.gate} on.set={rearrange(it => it.gate = value)}/>
  </div>
}

view Centimeters(label: Str, amount: Int, on.set: Int) {
  <label>
    {label}
    <span class="input">
      <input type="number" aria-label={label} value={amount} on.change={on.set(value)}/>"cm"
    </span>
  </label>
}
